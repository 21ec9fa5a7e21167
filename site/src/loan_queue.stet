// Everything that this tab asks of a book waits in one queue, whichever screen it came from. So a
// return can't end a loan that was made after it, and the first scan gets a card's last place.
import ../../share/dates
import ../../src/cards { ShownLoan }
import ../../src/loans { Returned, Title }
import ./scans { Clash, Screen }

// `number` is that of the card whose screen it's for.
pub type Request =
  | lend(number: Text, scanned: Text, title: Title)
  | lend_instead(number: Text, clash: Clash)
  | return_scanned(scanned: Text)
  | return_shown(number: Text, loan: ShownLoan)
  | renew(number: Text, loan: ShownLoan)

pub fn Request.scanned(self) -> Text {
  match self {
    :lend(_, scanned, _) | :return_scanned(scanned) => scanned
    :lend_instead(_, clash) => clash.scanned
    :return_shown(_, loan) | :renew(_, loan) => loan.barcode
  }
}

var waiting: List<(Screen, Request)> = []

pub fn is_waiting(request: Request) -> Bool { @waiting.any(it => it.1 == request) }

// A screen stays in sight while the next one loads, but a scan is then meant for that one.
pub fn scan(shown: Screen, scanned: Text, title: Title) {
  screen = if scans.opened is :desk | :card(_) { scans.opened } else { shown }
  scans.begin(scanned)
  if screen is :card(number) {
    @waiting.push((screen, :lend(number, scanned, if screen == shown { title } else { "" })))
  } else {
    @waiting.push((screen, :return_scanned(scanned)))
  }
}

// A button takes no second press until its first has been answered.
pub fn press(screen: Screen, request: Request) {
  if not is_waiting(request) { @waiting.push((screen, request)) }
}

// An action that a form started would have Stet quote its barcode on the next screen, if it failed.
task send {
  run while not @waiting.is_empty()

  while @waiting.first() is some((screen, request)) {
    await carry_out(screen, request)
    _ = @waiting.remove(0)
  }
}

fn carry_out(screen: Screen, request: Request) {
  news = await ask_server(request) catch e { return scans.refuse(screen, request, e) }
  scans.tell(screen, request, news)
}

fn ask_server(request: Request) -> Text {
  match request {
    :lend(number, scanned, title) => {
      due = await Server.loans.lend(number, scanned, title)
      "is lent, and due on {dates.written(due)}."
    }
    :lend_instead(number, clash) => {
      passed = await Server.loans.lend_instead(number, clash.scanned, clash.title, clash.loan.id)
      "is lent, and due on {dates.written(passed.due)}. It {describe(passed.returned)}"
    }
    :return_scanned(scanned) => describe(await Server.loans.return_scanned(scanned))
    :return_shown(_, loan) => describe(await Server.loans.return_shown(loan.barcode, loan.id))
    :renew(_, loan) => {
      due = await Server.loans.renew(loan.barcode, loan.id)
      "is now due on {dates.written(due)}."
    }
  }
}

fn describe(returned: Returned) -> Text {
  when = if returned.was_late { "late" } else { "on time" }
  "is back from {returned.name} (card {returned.number}), {when}."
}
