// The forms and buttons for books. A scan is queued and its form is cleared at once, since a form
// that waited would drop the next one.
import ../../src/cards { ShownLoan }
import ./answer_views { AnswersBelowForm }
import ./answers
import ./barcode_field { BarcodeField }
import ./follow_loans { FollowLoans }
import ./layout { Field }
import ./loan_queue
import ./loan_requests { Clash, Request }
import ./screens { Screen }

pub view LendForm(number: Text) {
  var typed = ""

  // Half a barcode would be joined to the next scan's. A title is for the next book, so it stays.
  fn press(clash: Clash) {
    answers.clear_for_scan()
    @typed = ""
    barcode_field.focus()
    loan_queue.press(:card(number), :lend_instead(number, clash))
  }

  <div class="scanner">
    <form
      data-never-store=""
      on.submit={
        loan_queue.scan(:card(number), form)
        @typed = ""
        form.reset()
        barcode_field.focus()
      }
    >
      <BarcodeField label="Barcode to lend" value={edit @typed} autofocus/>
      <Field
        label="Title (optional)"
        name="title"
        placeholder="Press Enter before you scan"
        autocomplete="off"
        on.keydown.enter={
          if @typed.is_blank() {
            event.prevent_default()
            barcode_field.focus()
          }
        }
      />
      <button>"Lend"</button>
    </form>
    <AnswersBelowForm screen={:card(number)} on.press={press(value)}/>
    <FollowLoans number={number}/>
  </div>
}

pub view ReturnForm() {
  fn enter(scanned: Text) { loan_queue.scan(:desk, scanned, "") }

  <div class="scanner">
    <form
      data-never-store=""
      on.submit={
        enter(form)
        form.reset()
        barcode_field.focus()
      }
    >
      <BarcodeField label="Barcode to return"/>
      <button>"Return"</button>
    </form>
    <AnswersBelowForm screen={:desk}/>
  </div>
}

// If the loan can't be renewed today, pressing this says why.
pub view RenewButton(screen: Screen, number: Text, loan: ShownLoan) {
  if loan.renewals_left == 0 { return }
  <LoanButton label="Renew" barcode={loan.barcode} screen={screen} request={:renew(number, loan)}/>
}

pub view ReturnButton(number: Text, loan: ShownLoan) {
  <LoanButton
    label="Return"
    barcode={loan.barcode}
    screen={:card(number)}
    request={:return_shown(number, loan)}
  />
}

view LoanButton(label: Str, barcode: Str, screen: Screen, request: Request) {
  // A double press counts once, even if its first half has been answered.
  action press() {
    skip if running

    answers.leave_room_for_list()
    loan_queue.press(screen, request)
    await sleep(500ms)
  }

  <button
    class="small"
    aria-label="{label} {barcode}"
    aria-busy={loan_queue.is_waiting(request)}
    // A slow double click's second half may land on the next book's button.
    on.click={if event.click_count <= 1 { press() }}
  >
    {label}
  </button>
}
