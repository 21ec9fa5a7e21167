// A small library to lend books in.
import server/scenarios { TestClient }
import ../loans
import ./card_setup { head_with_levels, report_on, walk_in }
import ./users { invited, joined }

// Sam is desk staff and Ann is a member. `gogo` is the number of a Basic card from the desk.
pub data Library { head: TestClient, sam: TestClient, ann: TestClient, gogo: Text }

pub fn library() -> Library {
  (head, (sam, _), ann) = (head_with_levels(), invited("sam", :staff), joined("ann"))
  gogo = walk_in(sam, "Gogo", [])
  Library { head, sam, ann, gogo }
}

pub fn lend_all(staff: TestClient, number: Str, books: [Str]) {
  for book in books { _ = staff.send(Server.loans.lend(number, book, "")) }
}

// Each of the card's loans, as its barcode, its due date and the renewals that are left.
pub fn loans_on(staff: TestClient, number: Str) -> List<Text> {
  report_on(staff, number).loans.map(it => Text("{it.barcode} {it.due} {it.renewals_left}"))
}

pub fn loan_id(staff: TestClient, number: Str, barcode: Str) -> Text {
  loans = report_on(staff, number).loans
  copy (loans.first_where(it => it.barcode == barcode) else panic("it isn't out")).id
}

pub const loan_ended = "That loan has ended."
