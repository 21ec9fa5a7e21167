// The forms and buttons for books. A scan is queued and its form is cleared at once, since a form
// that waited would drop the next one.
import widgets/toasts
import ../../share/dates
import ../../src/cards { ShownLoan }
import ../../src/loans { Returned, Title }
import ./layout { Field }
import ./scans { ScanAnswers, scan_log }

pub view LendForm(number: Text) {
  live log = scan_log("lent")

  fn enter(scanned: Text, title: Title) {
    @log.begin(scanned)
    lend(scanned, title)
  }

  action lend(scanned: Text, title: Title) {
    queue if running

    due = await Server.loans.lend(number, scanned, title) catch e { return @log.refuse(scanned, e) }

    @log.tell(scanned, "is lent, and due on {dates.written(due)}.")
  }

  <div class="scanner">
    <form
      data-never-store=""
      on.submit={
        enter(form)
        form.reset()
        Window.focus("barcode")
      }
    >
      <BarcodeField label="Barcode to lend" autofocus/>
      <Field
        label="Title (optional)"
        name="title"
        placeholder="Type it before you scan"
        autocomplete="off"
      />
      <button>"Lend"</button>
    </form>
    <ScanAnswers log={@log}/>
  </div>
}

pub view ReturnForm() {
  live log = scan_log("returned")

  fn enter(scanned: Text) {
    @log.begin(scanned)
    take_in(scanned)
  }

  action take_in(scanned: Text) {
    queue if running

    returned = await Server.loans.return_scanned(scanned) catch e { return @log.refuse(scanned, e) }
    @log.tell(scanned, describe(returned))
  }

  <div class="scanner">
    <form
      data-never-store=""
      on.submit={
        enter(form)
        form.reset()
        Window.focus("barcode")
      }
    >
      <BarcodeField label="Barcode to return"/>
      <button>"Return"</button>
    </form>
    <ScanAnswers log={@log}/>
  </div>
}

// If the loan can't be renewed today, pressing this says why.
pub view RenewButton(loan: ShownLoan) {
  if loan.renewals_left == 0 { return }
  <button
    class="small"
    aria-label="Renew {loan.barcode}"
    on.click={
      due = await Server.loans.renew(loan.barcode, loan.id)
      toasts.show("{loan.barcode} is now due on {dates.written(due)}.", kind: :success)
    }
  >
    "Renew"
  </button>
}

pub view ReturnButton(loan: ShownLoan) {
  <button
    class="small"
    aria-label="Return {loan.barcode}"
    on.click={
      returned = await Server.loans.return_shown(loan.barcode, loan.id)
      toasts.show("{loan.barcode} {describe(returned)}", kind: :success)
    }
  >
    "Return"
  </button>
}

fn describe(returned: Returned) -> Text {
  when = if returned.was_late { "late" } else { "on time" }
  "is back from {returned.name} (card {returned.number}), {when}."
}

view BarcodeField(label: Str, ...input) {
  <Field
    label={label}
    id="barcode"
    name="scanned"
    required
    autocomplete="off"
    spellcheck="false"
    ...
  />
}
