// What became of a request, and the words for it.
import calls { CallError }
import time
import ../../share/dates
import ../../share/loan_codes
import ../../src/loans { Fate, PassedOn, Returned }
import ./loan_requests { Clash, Request }

// Each text follows the book's name. An `outcome` is such as "wasn't lent".
pub type News =
  | done(Text)
  | refused(outcome: Text, reason: Text)
  | clashed(outcome: Text, ClashSoFar)

// `fate` is that of the loan that the clash named. `not_passed_on` says why the latest press of
// "Lend it here instead" was refused.
pub data ClashSoFar { clash: Clash, fate: Fate = :still_out, not_passed_on: Text? = none }

pub fn lent(due: time.Date) -> News { :done(lent_until(due)) }

pub fn passed_on(passed: PassedOn) -> News {
  :done("{lent_until(passed.due)} It {back_from(passed.returned)}")
}

pub fn returned(book: Returned) -> News { :done(back_from(book)) }

pub fn renewed(due: time.Date) -> News { :done("is now due on {dates.written(due)}.") }

fn lent_until(due: time.Date) -> Text { "is lent, and due on {dates.written(due)}." }

fn back_from(book: Returned) -> Text {
  when = if book.was_late { "late" } else { "on time" }
  "is back from {book.name} (card {book.number}), {when}."
}

// `heard` is what the page already knows of the loan that a "Lend it here instead" was for.
pub fn refusal(request: Request, error: CallError, heard: Fate) -> News {
  was_not = if error.kind is :uncertain { "may not have been" } else { "wasn't" }
  (outcome, reason) = (Text("{was_not} {participle(request)}"), error.message)
  match request {
    :lend(_, scanned, title) if loan_codes.loan_in(error.code) is some(loan) =>
      :clashed(outcome, ClashSoFar { clash: Clash { scanned, title, loan, out_to: reason } })
    :lend_instead(_, clash) => :clashed(outcome, ClashSoFar {
      clash,
      fate: fate_in(error) else heard,
      not_passed_on: reason,
    })
    else => :refused(outcome, reason)
  }
}

table participle(request: Request) -> Str {
  :lend(..) or :lend_instead(..)          => "lent"
  :return_scanned(_) or :return_shown(..) => "returned"
  :renew(..)                              => "renewed"
}

// What a refused "Lend it here instead" says of its loan, if anything.
fn fate_in(error: CallError) -> Fate? {
  if loan_codes.due_here_in(error.code) is some(due) { return :here(due) }
  if error.kind is :not_found { :ended } else { none }
}

pub fn News.is_refusal(self) -> Bool { self is not :done(_) }

// A refusal is no longer a failure once its book has come to this card.
pub fn News.is_failure(self) -> Bool {
  @is_refusal() and @clash_so_far()?.fate is not some(:here(_))
}

pub fn News.clash_so_far(self) -> ClashSoFar? {
  if self is :clashed(_, so_far) { so_far } else { none }
}

// The clash, if it should have "Lend it here instead".
pub fn News.offer(self) -> Clash? {
  ClashSoFar { clash, fate, .. } = try @clash_so_far()
  if fate is :still_out and clash.loan.may_pass_on { clash } else { none }
}

pub fn News.text(self, book: Str) -> Text {
  match self {
    :done(words) => "{book} {words}"
    :refused(outcome, reason) => "{book} {outcome}. {reason}"

    // Once a loan has ended, nothing may show whose it was.
    :clashed(outcome, so_far) => match so_far.fate {
      :still_out => "{book} {outcome}. {so_far.reasons()}"
      :ended => "{book} {outcome}. That loan has ended."
      :here(due) => "{book} is on this card, and due on {dates.written(due)}."
    }
  }
}

fn ClashSoFar.reasons(self) -> Text {
  if @not_passed_on is some(why) { "{@clash.out_to} {why}" } else { @clash.out_to }
}
