// Everything that this tab asks of a book waits in one queue, whichever screen it came from. So a
// return can't end a loan that was made after it, and the first scan gets a card's last place.
import calls { CallError }
import widgets/toasts
import ../../share/dates
import ../../share/loan_codes
import ../../src/cards { ShownLoan }
import ../../src/loans { Returned, Title }
import ./scans { Offer, Screen }

// `number` is that of the card whose screen it's for.
pub type Request =
  | lend(number: Text, scanned: Text, title: Title)
  | lend_instead(number: Text, offer: Offer)
  | return_scanned(scanned: Text)
  | return_shown(loan: ShownLoan)
  | renew(loan: ShownLoan)

var waiting: List<Request> = []

pub fn is_waiting(request: Request) -> Bool { @waiting.has(request) }

// A screen stays in sight while the next one loads, but a scan is then meant for that one.
pub fn scan(shown: Screen, scanned: Text, title: Title) {
  screen = if scans.opened is :desk | :card(_) { scans.opened } else { shown }
  scans.begin(scanned)
  if screen is :card(number) {
    enqueue(screen, :lend(number, scanned, if screen == shown { title } else { "" }))
  } else {
    enqueue(screen, :return_scanned(scanned))
  }
}

// A button takes no second press until its first has been answered.
pub fn press(screen: Screen, request: Request) {
  if not is_waiting(request) { enqueue(screen, request) }
}

fn enqueue(screen: Screen, request: Request) {
  @waiting.push(request)
  send(screen, request)
}

action send(screen: Screen, request: Request) {
  queue if running

  on_exit(() => { _ = @waiting.remove(0) })
  match request {
    :lend(number, scanned, title) => await lend(screen, number, scanned, title)
    :lend_instead(number, offer) => await lend_instead(screen, number, offer)
    :return_scanned(scanned) => {
      returned = await Server.loans.return_scanned(scanned) catch e {
        return scans.refuse(screen, scanned, "returned", e)
      }

      scans.tell(screen, scanned, describe(returned))
    }
    :return_shown(loan) => {
      returned = await Server.loans.return_shown(loan.barcode, loan.id)
      toasts.show("{loan.barcode} {describe(returned)}", kind: :success)
    }
    :renew(loan) => {
      due = await Server.loans.renew(loan.barcode, loan.id)
      toasts.show("{loan.barcode} is now due on {dates.written(due)}.", kind: :success)
    }
  }
}

fn lend(screen: Screen, number: Text, scanned: Text, title: Title) {
  due = await Server.loans.lend(number, scanned, title) catch e {
    offer = loan_codes.loan_id_in(e.code)
      .map(loan_id => Offer { scanned, title, loan_id, reason: e.message })
    return scans.refuse(screen, scanned, "lent", e, offer: offer)
  }

  scans.tell(screen, scanned, "is lent, and due on {dates.written(due)}.")
}

fn lend_instead(screen: Screen, number: Text, offer: Offer) {
  Offer { scanned, title, loan_id, reason } = offer
  passed = await Server.loans.lend_instead(number, scanned, title, loan_id) catch e {
    // Once that loan has ended, nothing may show whose it was.
    if e.kind is :not_found { return scans.refuse(screen, scanned, "lent", e) }
    return scans.refuse(
      screen,
      scanned,
      "lent",
      CallError { ..e, message: "{reason} {e.message}" },
      offer: offer,
    )
  }

  scans.tell(
    screen,
    scanned,
    "is lent, and due on {dates.written(passed.due)}. It {describe(passed.returned)}",
  )
}

fn describe(returned: Returned) -> Text {
  when = if returned.was_late { "late" } else { "on time" }
  "is back from {returned.name} (card {returned.number}), {when}."
}
