// The forms and buttons for books. A scan is queued and its form is cleared at once, since a form
// that waited would drop the next one.
import calls { CallError }
import widgets/toasts
import ../../share/dates
import ../../share/loan_codes
import ../../src/cards { ShownLoan }
import ../../src/loans { Returned, Title }
import ./layout { Field }
import ./scans { Offer, ScanAnswers, scan_log }

// Scans and presses share a queue, since their order decides which book gets a card's last place.
type Request = scan(Text, Title) | press(Offer)

pub view LendForm(number: Text) {
  live log = scan_log("lent")
  var typed = ""

  fn enter(scanned: Text, title: Title) {
    @log.begin(scanned)
    @typed = ""
    send(:scan(scanned, title))
  }

  // Half a barcode would be joined to the next scan's. A title is for the next book, so it stays.
  fn press(offer: Offer) {
    @log.begin_press(offer)
    @typed = ""
    send(:press(offer))
  }

  action send(request: Request) {
    queue if running

    match request {
      :scan(scanned, title) => await lend(scanned, title)
      :press(offer) => await lend_instead(offer)
    }
  }

  fn lend(scanned: Text, title: Title) {
    due = await Server.loans.lend(number, scanned, title) catch e {
      loan_id = loan_codes.loan_id_in(e.code) else return @log.refuse(scanned, e)
      return @log.refuse(scanned, e, offer: Offer { scanned, title, loan_id, reason: e.message })
    }

    @log.tell(scanned, "is lent, and due on {dates.written(due)}.")
  }

  fn lend_instead(offer: Offer) {
    Offer { scanned, title, loan_id, reason } = offer
    passed = await Server.loans.lend_instead(number, scanned, title, loan_id) catch e {
      // Once that loan has ended, nothing may show whose it was.
      if e.kind is :not_found { return @log.refuse(scanned, e) }
      return @log.refuse(scanned, CallError { ..e, message: "{reason} {e.message}" }, offer: offer)
    }

    @log.tell(
      scanned,
      "is lent, and due on {dates.written(passed.due)}. It {describe(passed.returned)}",
    )
  }

  <div class="scanner">
    <form
      data-never-store=""
      on.submit={
        enter(form)
        form.reset()
        Window.focus("barcode")
      }
    >
      <BarcodeField label="Barcode to lend" value={edit @typed} autofocus/>
      <Field
        label="Title (optional)"
        name="title"
        placeholder="Press Enter before you scan"
        autocomplete="off"
        on.keydown.enter={
          if @typed.is_blank() {
            event.prevent_default()
            Window.focus("barcode")
          }
        }
      />
      <button>"Lend"</button>
    </form>
    <ScanAnswers log={@log} on.press={press(value)}/>
  </div>
}

pub view ReturnForm() {
  live log = scan_log("returned")

  fn enter(scanned: Text) {
    @log.begin(scanned)
    take_in(scanned)
  }

  action take_in(scanned: Text) {
    queue if running

    returned = await Server.loans.return_scanned(scanned) catch e { return @log.refuse(scanned, e) }
    @log.tell(scanned, describe(returned))
  }

  <div class="scanner">
    <form
      data-never-store=""
      on.submit={
        enter(form)
        form.reset()
        Window.focus("barcode")
      }
    >
      <BarcodeField label="Barcode to return"/>
      <button>"Return"</button>
    </form>
    <ScanAnswers log={@log}/>
  </div>
}

// If the loan can't be renewed today, pressing this says why.
pub view RenewButton(loan: ShownLoan) {
  if loan.renewals_left == 0 { return }
  <button
    class="small"
    aria-label="Renew {loan.barcode}"
    on.click={
      due = await Server.loans.renew(loan.barcode, loan.id)
      toasts.show("{loan.barcode} is now due on {dates.written(due)}.", kind: :success)
    }
  >
    "Renew"
  </button>
}

pub view ReturnButton(loan: ShownLoan) {
  <button
    class="small"
    aria-label="Return {loan.barcode}"
    on.click={
      returned = await Server.loans.return_shown(loan.barcode, loan.id)
      toasts.show("{loan.barcode} {describe(returned)}", kind: :success)
    }
  >
    "Return"
  </button>
}

fn describe(returned: Returned) -> Text {
  when = if returned.was_late { "late" } else { "on time" }
  "is back from {returned.name} (card {returned.number}), {when}."
}

view BarcodeField(label: Str, ...input) {
  <Field
    label={label}
    id="barcode"
    name="scanned"
    required
    autocomplete="off"
    spellcheck="false"
    ...
  />
}
