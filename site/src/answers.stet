// The open screen's answers about books, and what clears them. An answer can say who has a book,
// so it's only ever shown on its own screen.
import ../../src/loans { Fate }
import ./answer_rules { Answer, FormAnswers, ListAnswers }
import ./loan_news { News }
import ./loan_requests { Clash, Request }
import ./screens { Screen }

var of_form = FormAnswers()
var of_list = ListAnswers()
var latest_id = 0

pub live pinned_id = @of_list.pinned?.id
pub live list_needs_room = @of_list.needs_room

// A screen that has been left stays in sight while the next one loads, and mustn't get its answers.
pub fn below_form(screen: Screen) -> List<Answer> {
  @of_form.shown.filter(it => it.screen == screen)
}

pub fn below_list(screen: Screen) -> List<Answer> {
  @of_list.shown().filter(it => it.screen == screen)
}

pub fn show(request: Request, news: News) {
  @latest_id += 1
  answer = Answer { id: @latest_id, screen: screens.opened, book: request.book(), news }
  match request {
    :lend(..) | :lend_instead(..) | :return_scanned(_) => @of_form.add(answer)
    :return_shown(..) | :renew(..) => @of_list.add(answer)
  }
}

pub fn leave_room_for_list() { @of_list.needs_room = true }

// What the page has heard of the loan that a "Lend it here instead" is for.
pub fn heard_fate(request: Request) -> Fate {
  if request is :lend_instead(_, clash) { @of_form.fate_of(clash) } else { :still_out }
}

pub fn learn_fate(clash: Clash, fate: Fate) { @of_form.learn_fate(clash, fate) }

// ## What clears an answer

fn retain(stays: fn(Answer) -> Bool) {
  @of_form.retain(stays)
  @of_list.retain(stays)
}

pub fn dismiss(id: Int) { retain(it => it.id != id) }

pub fn clear_book(book: Str) { retain(it => it.book != book) }

// On a phone, a pinned refusal would hide the scan's answer.
pub fn clear_for_scan() {
  retain(it => it.news.is_refusal())
  @of_list.unpin()
}

// The desk's computer is shared.
task clear_after_a_minute {
  restart on @latest_id

  await sleep(1m)
  retain(it => it.news.is_refusal())
}

task clear_on_leaving {
  restart on screens.opened

  @of_form = FormAnswers()
  @of_list = ListAnswers()
}

task clear_when_session_ends {
  run while Server.session_ended

  retain(_ => false)
}
