// Everything that this tab asks of a book waits in one queue, whichever screen it came from. So a
// return can't end a loan that was made after it, and the first scan gets a card's last place.
import calls { CallError }
import ../../src/loans { Title }
import ./answers
import ./loan_news { News }
import ./loan_requests { Request, book_name }
import ./notices
import ./screens { Screen }

var waiting: List<(Screen, Request)> = []

pub fn is_waiting(request: Request) -> Bool { @waiting.any(it => it.1 == request) }

pub fn add(screen: Screen, request: Request) { @waiting.push((screen, request)) }

// A screen stays in sight while the next one loads, but a scan is then meant for that one.
pub fn scan(shown: Screen, scanned: Text, title: Title) {
  screen = if screens.opened is :desk | :card(_) { screens.opened } else { shown }
  answers.clear_for_scan()
  answers.clear_book(book_name(scanned))
  if screen is :card(number) {
    add(screen, :lend(number, scanned, if screen == shown { title } else { "" }))
  } else {
    add(screen, :return_scanned(scanned))
  }
}

// An action that a form started would have Stet quote its barcode on the next screen, if it failed.
task send {
  run while not @waiting.is_empty()

  while @waiting.first() is some((screen, request)) {
    await carry_out(screen, request)
    _ = @waiting.remove(0)
  }
}

fn carry_out(screen: Screen, request: Request) {
  news = await ask_server(request) catch error { return report_failure(screen, request, error) }
  if screen == screens.opened and not Server.session_ended { answers.show(request, news) }
}

fn ask_server(request: Request) -> News {
  match request {
    :lend(number, scanned, title) => loan_news.lent(await Server.loans.lend(number, scanned, title))
    :lend_instead(number, clash) => loan_news.passed_on(
      await Server.loans.lend_instead(number, clash.scanned, clash.title, clash.loan.id)
    )
    :return_scanned(scanned) => loan_news.returned(await Server.loans.return_scanned(scanned))
    :return_shown(_, loan) =>
      loan_news.returned(await Server.loans.return_shown(loan.barcode, loan.id))
    :renew(_, loan) => loan_news.renewed(await Server.loans.renew(loan.barcode, loan.id))
  }
}

// Unlike a success, this is kept if the session has ended, for when the clerk signs in again.
fn report_failure(screen: Screen, request: Request, error: CallError) {
  news = loan_news.refusal(request, error, answers.heard_fate(request))
  if screen == screens.opened {
    answers.show(request, news)
  } else if news.is_failure() {
    notices.show_failure(request, error)
  }
}
