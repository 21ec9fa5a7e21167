// The forms that books are scanned into. A scan is queued and its form is cleared at once, since a
// form that waited would drop the next one.
import ./answer_views { AnswersBelowForm }
import ./barcode_field { BarcodeField }
import ./follow_loans { FollowLoans }
import ./layout { Field }
import ./loan_queue

pub view LendForm(number: Text) {
  var typed = ""

  // Half a barcode would be joined to the next scan's. A title is for the next book, so it stays.
  fn get_ready_for_scan() {
    @typed = ""
    barcode_field.focus()
  }

  <div class="scanner">
    <form
      data-never-store=""
      on.submit={
        loan_queue.scan(:card(number), form)
        form.reset()
        get_ready_for_scan()
      }
    >
      <BarcodeField label="Barcode to lend" value={edit @typed} autofocus/>
      <Field
        label="Title (optional)"
        name="title"
        placeholder="Press Enter before you scan"
        autocomplete="off"
        on.keydown.enter={
          if @typed.is_blank() {
            event.prevent_default()
            barcode_field.focus()
          }
        }
      />
      <button>"Lend"</button>
    </form>
    <AnswersBelowForm screen={:card(number)} on.lend_instead={get_ready_for_scan()}/>
    <FollowLoans number={number}/>
  </div>
}

pub view ReturnForm() {
  fn enter(scanned: Text) { loan_queue.scan(:desk, scanned, "") }

  <div class="scanner">
    <form
      data-never-store=""
      on.submit={
        enter(form)
        form.reset()
        barcode_field.focus()
      }
    >
      <BarcodeField label="Barcode to return"/>
      <button>"Return"</button>
    </form>
    <AnswersBelowForm screen={:desk}/>
  </div>
}
