// The answers to the latest scans, and to the presses of the buttons for books. An answer can say
// who has a book, so it's only ever shown on its own screen. A scanner doesn't wait for one, and
// its clerk may not look up between books, so a refusal isn't cleared by the next book.
import ../../src/loans { Fate }
import ./loan_news { News }
import ./loan_requests { Clash, Request }
import ./screens { Screen }

// The answers to a list's buttons go below it, where they don't move its rows under the pointer.
pub type Place = form | list

table place_for(request: Request) -> Place {
  :lend(..) or :lend_instead(..) or :return_scanned(_) => :form
  :return_shown(..) or :renew(..)                      => :list
}

pub data Answer { key id: Int, screen: Screen, below: Place, book: Text, news: News }

pub var kept: List<Answer> = []
var latest_id = 0

// The id of the latest answer to a list's buttons, which is held in sight until the next scan.
pub var pinned: Int? = none

// Once a button in this screen's list has been pressed, style.css leaves room at the page's end.
pub var is_list_pressed = false

// The desk's computer is shared.
task forget {
  restart on @latest_id

  await sleep(1m)
  @kept.retain(it => it.news.is_refusal())
}

task leave_screen {
  restart on screens.opened

  @kept.clear()
  @is_list_pressed = false
}

task end_session {
  run while Server.session_ended

  @kept.clear()
}

// On a phone, a pinned refusal would hide a scan's answer.
pub fn clear_for_scan() {
  @kept.retain(it => it.news.is_refusal())
  @pinned = none
}

pub fn forget_book(book: Str) { @kept.retain(it => it.book != book) }

pub fn dismiss(id: Int) { @kept.retain(it => it.id != id) }

pub fn note_list_press() { @is_list_pressed = true }

pub fn show(request: Request, news: News) {
  (book, below) = (request.book(), place_for(request))
  @latest_id += 1
  answer = Answer { id: @latest_id, screen: screens.opened, below, book, news }
  if below is :list {
    @kept.retain(it => it.below is not :list or (it.news.is_refusal() and it.book != book))
    @pinned = answer.id
  }

  // A scan's answer takes the place of its book's refusal, so that no other button moves there.
  found = @kept.find_where(it => it.news.is_refusal() and (it.book, it.below) == (book, below))
  if found is some(at) { @kept[at] = answer } else { @kept.push(answer) }
}

pub fn heard_fate(clash: Clash) -> Fate {
  for answer in @kept {
    if answer.news is :clashed(_, it) and it.clash == clash { return it.fate }
  }

  :still_out
}

pub fn learn_fate(clash: Clash, fate: Fate) {
  // A book that has been on this card and gone again can't be called not lent.
  if fate is :ended {
    @kept.retain(
      answer => not (answer.news is :clashed(_, it) and it.clash == clash and it.fate is :here(_))
    )
  }

  for edit answer in @kept {
    if edit answer.news is :clashed(_, it) and it.clash == clash { it.fate = fate }
  }
}
