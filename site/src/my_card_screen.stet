// The first screen, where anyone who is signed in sees their own card.
import ../../src/cards
import ./answer_views { AnswersBelowList }
import ./answers
import ./barcode_field { CatchScans }
import ./card_summary { CardSummary }
import ./evidence_list { EvidenceList }
import ./layout { Shell }
import ./loan_buttons { RenewButton }
import ./loan_list { LoanCount, LoanList }
import ./take_back_list { TakeBackList }

view MyCardScreen() at "/" in Shell {
  live report = await Server.cards.mine()
  live overdue = @report.loans.count(loan => loan.is_overdue)

  <title>"My card"</title>
  <CatchScans/>
  <header>
    <hgroup>
      <h1>"My card"</h1>
      <p>"Bring new evidence to the desk, and it counts straight away."</p>
    </hgroup>
  </header>
  if @overdue > 0 {
    <p class="alert danger overdue">"{@overdue.with_noun("book is", "books are")} overdue."</p>
  }
  <CardSummary report={@report}/>
  <section class.needs-room={answers.list_needs_room}>
    <hgroup><h2>"My books"</h2><p>"Only you and the library's staff can see these."</p></hgroup>
    <LoanCount report={@report}/>
    <LoanList loans={@report.loans}>
      view buttons(loan) {
        <RenewButton screen={:my_card} number={@report.number} loan={loan}/>
      }
    </LoanList>
    <AnswersBelowList screen={:my_card}/>
  </section>
  <section>
    <hgroup><h2>"My evidence"</h2><p>"Only you and the library's staff can see this."</p></hgroup>
    <EvidenceList report={@report}/>
  </section>
  <TakeBackList take_backs={@report.take_backs}/>
}
