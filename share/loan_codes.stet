// The codes of refusals that the page does more with than show.
import time

// A scan's refusal says which loan it named, since that may end while the refusal is showing.
pub data NamedLoan { id: Text, may_pass_on: Bool }

const offer_prefix = "out-elsewhere:"
const plain_prefix = "no-offer:"

pub fn code_for(loan: NamedLoan) -> Text {
  if loan.may_pass_on { offer_prefix + loan.id } else { plain_prefix + loan.id }
}

pub fn loan_in(code: Text?) -> NamedLoan? {
  text = try code
  if text.strip_prefix(offer_prefix) is some(id) { return NamedLoan { id, may_pass_on: true } }
  NamedLoan { id: try text.strip_prefix(plain_prefix), may_pass_on: false }
}

pub proof fn a_code_gives_back_its_loan(loan: NamedLoan) { claim loan_in(code_for(loan)) == loan }

// A press is refused with this if that loan has ended, and the book is on this card already.
const here_prefix = "here-until:"

pub fn code_for_here(due: time.Date) -> Text { here_prefix + "{due}" }

pub fn due_here_in(code: Text?) -> time.Date? {
  time.Date.parse(try (try code).strip_prefix(here_prefix))
}
