// Which answers stay, in each of the two places where a screen has them. A scanner doesn't wait for
// an answer, and its clerk may not look up between books, so the next book never clears a refusal.
import ../../src/loans { Fate }
import ./loan_news { News }
import ./loan_requests { Clash }
import ./screens { Screen }

pub data Answer { key id: Int, screen: Screen, book: Text, news: News }

// ## Below the form

// The answers to scans, and to "Lend it here instead".
pub type FormAnswers { pub readonly shown: List<Answer> = [] }

pub fn FormAnswers.new() -> FormAnswers { FormAnswers {} }

// An answer takes the place of its book's refusal, so that no other button moves there.
pub fn FormAnswers.add(edit self, take answer: Answer) {
  if @shown.find_where(it => it.news.is_refusal() and it.book == answer.book) is some(at) {
    @shown[at] = answer
  } else {
    @shown.push(answer)
  }
}

pub fn FormAnswers.retain(edit self, stays: fn(Answer) -> Bool) { @shown.retain(it => stays(it)) }

pub fn FormAnswers.fate_of(self, clash: Clash) -> Fate {
  for answer in @shown {
    if answer.news is :clashed(_, it) and it.clash == clash { return it.fate }
  }

  :still_out
}

pub fn FormAnswers.learn_fate(edit self, clash: Clash, fate: Fate) {
  // A book that has been on this card and gone again can't be called not lent.
  if fate is :ended {
    @shown.retain(
      answer => not (answer.news is :clashed(_, it) and it.clash == clash and it.fate is :here(_))
    )
  }

  for edit answer in @shown {
    if edit answer.news is :clashed(_, it) and it.clash == clash { it.fate = fate }
  }
}

// ## Below the list

// The answers to Return and Renew. Only the latest is `pinned` to the foot of the window, where it
// may cover the list. Earlier `refusals` are below the list, where they don't move its rows.
pub type ListAnswers {
  refusals: List<Answer> = [],
  pub readonly pinned: Answer? = none,

  // From the first press, style.css leaves room at the page's end, so that the page can't jump.
  pub needs_room: Bool = false,
}

pub fn ListAnswers.new() -> ListAnswers { ListAnswers {} }

pub fn ListAnswers.shown(self) -> List<Answer> {
  if @pinned is some(latest) { @refusals + [latest] } else { @refusals }
}

pub fn ListAnswers.add(edit self, take answer: Answer) {
  @unpin()
  @refusals.retain(it => it.book != answer.book)
  @pinned = answer
}

// A refusal moves below the list, and any other answer goes.
pub fn ListAnswers.unpin(edit self) {
  if @pinned.take() is some(latest) and latest.news.is_refusal() { @refusals.push(latest) }
}

pub fn ListAnswers.retain(edit self, stays: fn(Answer) -> Bool) {
  @refusals.retain(it => stays(it))
  if @pinned is some(latest) and not stays(latest) { @pinned = none }
}
