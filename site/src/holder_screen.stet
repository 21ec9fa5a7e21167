// One person's card, at the desk.
import icons { Icon }
import ../../share/dates
import ../../src/desk
import ../../src/kinds
import ./answer_views { AnswersBelowList }
import ./answers
import ./barcode_field { CatchScans }
import ./card_summary { CardSummary }
import ./evidence_forms { RecordDialog, WithdrawButton }
import ./evidence_list { EvidenceList }
import ./holder_menu { HolderMenu }
import ./layout { Shell }
import ./loan_buttons { RenewButton, ReturnButton }
import ./loan_forms { LendForm }
import ./loan_list { LoanCount, LoanList }
import ./take_back_list { TakeBackList }

view HolderScreen(number: Text) at "/desk/{number}" in Shell {
  live card = await Server.desk.card(number)
  live all_kinds = await Server.kinds.list()
  live is_any_accepted = @all_kinds.any(kind => not kind.is_retired)
  live access = if @card.has_account { "with an online account" } else { "used only at the desk" }
  var is_recording = false

  <title>"Card {number}"</title>
  <CatchScans/>
  <header>
    <hgroup>
      <h1>{@card.report.name}</h1><p>"Issued on {dates.written(@card.issued)}, {@access}"</p>
    </hgroup>
    <div class="row">
      <HolderMenu card={@card}/>
      if @card.may_change and @is_any_accepted {
        <button class="primary" on.click={@is_recording = true}>
          <Icon name={icons.file_plus}/>
          "Record evidence"
        </button>
      }
    </div>
  </header>
  if not @card.may_change {
    <p class="alert">"This is your own card, so a colleague has to record your evidence."</p>
  } else if not @is_any_accepted {
    <p class="alert">"Evidence can be recorded once the head librarian has listed its kinds."</p>
  }
  <section class.needs-room={answers.list_needs_room}>
    <h2>"Books"</h2>
    <LoanCount report={@card.report}/>
    if @card.may_change {
      <LendForm number={number}/>
    } else {
      <p class="muted">"A colleague has to lend and return your own books."</p>
    }
    <LoanList loans={@card.report.loans}>
      view buttons(loan) {
        <RenewButton screen={:card(number)} number={number} loan={loan}/>
        if @card.may_change { <ReturnButton number={number} loan={loan}/> }
      }
    </LoanList>
    <AnswersBelowList screen={:card(number)}/>
  </section>
  <CardSummary report={@card.report}/>
  <section>
    <hgroup><h2>"Evidence"</h2><p>"As of {dates.written(@card.report.today)}"</p></hgroup>
    <EvidenceList report={@card.report} signers={@card.signers} withdrawn={@card.withdrawn}>
      view buttons(item) {
        if @card.may_change and item.details is some(details) {
          <WithdrawButton number={number} id={item.id} item={details}/>
        }
      }
    </EvidenceList>
  </section>
  <TakeBackList take_backs={@card.report.take_backs}/>
  if @is_recording {
    <RecordDialog report={@card.report} all_kinds={@all_kinds} on.close={@is_recording = false}/>
  }
}
