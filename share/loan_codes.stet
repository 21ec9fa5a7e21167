// A scan's refusal has one of these codes if the book could be lent here instead. It says which
// loan the refusal named, since the book may be out on another by the time that the clerk decides.
const prefix = "out-elsewhere:"

pub fn code_for(loan_id: Str) -> Text { prefix + loan_id }

pub fn loan_id_in(code: Text?) -> Text? { Text(try (try code).strip_prefix(prefix)) }

pub proof fn a_code_gives_back_its_loan(loan_id: Str) {
  claim loan_id_in(code_for(loan_id)) == loan_id
}
