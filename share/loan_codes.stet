// A scan's refusal has one of these codes if its book is out. It says which loan the refusal named,
// since that may end while the refusal is showing.
pub data NamedLoan { id: Text, may_pass_on: Bool }

const offer_prefix = "out-elsewhere:"
const plain_prefix = "no-offer:"

pub fn code_for(loan: NamedLoan) -> Text {
  if loan.may_pass_on { offer_prefix + loan.id } else { plain_prefix + loan.id }
}

pub fn loan_in(code: Text?) -> NamedLoan? {
  text = try code
  if text.strip_prefix(offer_prefix) is some(id) { return NamedLoan { id, may_pass_on: true } }
  NamedLoan { id: try text.strip_prefix(plain_prefix), may_pass_on: false }
}

pub proof fn a_code_gives_back_its_loan(loan: NamedLoan) { claim loan_in(code_for(loan)) == loan }
