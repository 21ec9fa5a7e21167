// Who may see and do what. Queries and mutations get their rows from these functions, and don't
// test the user themselves.
import calls { CallError }
import server/backend { Staff, Tx, User }
import server/members { Member }
import server/private_rows { Private, Reader }
import ./roles { Role }
import ./state { Card, Evidence, Loan, State }

pub fn is_head_librarian(staff: Staff) -> Bool { staff.role >= Role.head_librarian.rank() }

pub fn check_head_librarian(staff: Staff) {
  if not is_head_librarian(staff) { fail calls.forbidden("Only the head librarian can do that.") }
}

// The accounts library holds to this by itself. The page asks so that it offers only what would
// work.
pub fn may_change_account(staff: Staff, member: Member) -> Bool {
  member.role < staff.role or (is_head_librarian(staff) and member.id != staff.id)
}

// ## Seeing a card
// main.stet claims that no other function can look inside saved evidence or loans.

// What the library has on one person. Evidence is by its id, from the oldest, and loans are by
// barcode.
pub data Folder { number: Text, card: Card, evidence: Map<Int, Evidence>, loans: Map<Text, Loan> }

// Whether the folder has all that's saved under its number, and nothing else.
pub spec fn Folder.is_as_saved_in(self, db: State) -> Bool {
  db.cards.row(@number) == @card and are_loans_of(@loans, db, @number) and every id: Int {
    @evidence.get(id) == contents_of(db.evidence.row((@number, id)))
  }
}

spec fn are_loans_of(loans: Map<Text, Loan>, db: State, number: Str) -> Bool {
  loans.size == db.count_loans(number)
    and every barcode: Text { loans.get(barcode) == loan_on(db, number, barcode) }
}

spec fn loan_on(db: State, number: Str, barcode: Str) -> Loan? {
  row = db.loans.row(barcode)
  if row?.owner == number { contents_of(row) } else { none }
}

pub fn own_folder(db: State, user: User) -> Folder {
  claim succeeds == (db.card_of(user.id) is not none)
  claim if succeeds {
    result.card.account_id == user.id and result.is_as_saved_in(db)
  }

  claim before private_rows.read_as(number) { db.cards.row(number)?.account_id == user.id }

  (number, card) = own_card(db, user)
  read_folder(db, card, private_rows.read_as(number))
}

// Every account has a card, but it may have been taken back since this request was let in.
pub fn own_card(db: State, user: User) -> (Text, Card) {
  db.card_of(user.id) else fail calls.refusal(:signed_out)
}

// Only the server can make a Staff, so a member's call can't get here.
pub fn folder_at_desk(db: State, _staff: Staff, number: Str) -> Folder {
  claim succeeds == (db.cards.row(number) is not none)
  claim if succeeds { result.number == number and result.is_as_saved_in(db) }

  read_folder(db, find_card(db, number), private_rows.read_as(number))
}

// One loan, without the cost of opening all of its card.
pub fn loan_at_desk(db: State, _staff: Staff, barcode: Str) -> Loan? {
  claim result == contents_of(db.loans.row(barcode))

  stored = try db.loans.get(barcode)
  stored.read(private_rows.read_as(stored.owner))
}

pub fn every_folder(db: State, staff: Staff) -> List<Folder> {
  claim if succeeds {
    every number: Text {
      (db.cards.row(number) is not none) == result.any(it => it.number == number)
    }
  }

  db.cards.all().keys().map(number => folder_at_desk(db, staff, number))
}

// The folder of the card that a book is out on. A member can't tell another's loan from none.
pub fn borrowers_folder(db: State, tx: Tx, barcode: Str) -> Folder {
  claim succeeds == may_see_loan(db, tx, barcode)
  claim if fails refusal { refusal == loan_has_ended() }
  claim if succeeds {
    db.loans.row(barcode)?.owner == result.number and result.is_as_saved_in(db)
  }

  claim before private_rows.read_as(number) {
    tx.role >= Role.staff.rank() or db.cards.row(number)?.account_id == tx.user_id
  }

  number = db.borrower_of(barcode) else fail loan_has_ended()
  card = db.cards.get(number) else fail loan_has_ended()
  if tx.role < Role.staff.rank() and card.account_id != tx.user_id { fail loan_has_ended() }
  read_folder(db, card, private_rows.read_as(number))
}

pub spec fn may_see_loan(db: State, tx: Tx, barcode: Str) -> Bool {
  db.loans.row(barcode) is some(row)
    and db.cards.row(row.owner) is some(card)
    and (tx.role >= Role.staff.rank() or card.account_id == tx.user_id)
}

pub fn loan_has_ended() -> CallError { calls.not_found("That loan has ended.") }

pub fn read_folder(db: State, card: Card, reader: Reader) -> Folder {
  claim result.number == reader.owner and result.card == card
  claim are_loans_of(result.loans, db, reader.owner)
  claim every id: Int {
    result.evidence.get(id) == contents_of(db.evidence.row((reader.owner, id)))
  }

  var evidence = Map<Int, Evidence>()
  for row in db.evidence.all().under(reader.owner) {
    invariant every id: Int {
      evidence.get(id)
        == if _rest.rows_left().has((reader.owner, id)) {
          none
        } else {
          contents_of(db.evidence.row((reader.owner, id)))
        }
    }

    stored = row.value()
    evidence[row.key().1] = stored.read(reader) else panic("a row is kept under its owner")
  }

  Folder { number: reader.owner, card, evidence, loans: read_loans(db, reader) }
}

fn read_loans(db: State, reader: Reader) -> Map<Text, Loan> {
  claim are_loans_of(result, db, reader.owner)

  var loans = Map<Text, Loan>()
  for row in db.loans.all_with_key(it => it.card, reader.owner) {
    invariant loans.size + _rest.rows_left().size() == db.count_loans(reader.owner)
    invariant every barcode: Text {
      loans.get(barcode)
        == if _rest.rows_left().has(barcode) { none } else { loan_on(db, reader.owner, barcode) }
    }

    stored = row.value()
    loans[row.key()] = stored.read(reader) else panic("a loan is indexed under its owner")
  }

  loans
}

// What's inside a row, for claims. Code can't call this.
pub spec fn contents_of<T: Copy + Owned>(stored: Private<T>?) -> T? {
  row = try stored
  row.read(private_rows.read_as(row.owner))
}

pub fn find_card(db: State, number: Str) -> Card {
  db.cards.get(number) else fail calls.not_found("There's no card with that number.")
}

// ## Changing a card

// The page asks this too, so that it offers only what the server would allow.
pub fn may_change(staff_id: Str, card: Card) -> Bool { card.account_id != staff_id }

// Staff are only members on their own card.
pub fn may_renew_overdue(tx: Tx, card: Card) -> Bool {
  tx.role >= Role.staff.rank() and may_change(tx.user_id, card)
}

pub const own_card_refusal = "That's your own card, so a colleague has to do this for you."

pub fn card_to_change(db: State, tx: Tx, number: Str) -> Card {
  if tx.role < Role.staff.rank() { fail calls.forbidden("Only staff can do that.") }
  card = find_card(db, number)
  if not may_change(tx.user_id, card) { fail calls.forbidden(own_card_refusal) }

  card
}

// Refuses whoever `card_to_change` would, for a change to the card's evidence or loans.
pub fn check_may_change(db: State, tx: Tx, number: Str) {
  claim succeeds == is_colleague(db, tx, number)

  _ = card_to_change(db, tx, number)
}

// For claims: whether the caller is on the staff, and this is someone else's card. It doesn't call
// the functions above, so that it can't share a mistake with them.
pub spec fn is_colleague(db: State, tx: Tx, number: Str) -> Bool {
  tx.role >= Role.staff.rank()
    and db.cards.row(number) is some(card)
    and card.account_id != tx.user_id
}

pub fn evidence_to_change(db: State, tx: Tx, number: Str, id: Int) -> Evidence {
  claim if succeeds {
    db.evidence.row((number, id))?.owner == number
      and identical(contents_of(db.evidence.row((number, id))), some(result))
  }

  claim before private_rows.read_as(_) { tx.role >= Role.staff.rank() }

  check_may_change(db, tx, number)
  stored = db.evidence.get((number, id)) else fail calls.not_found("There's no such evidence.")
  stored.read(private_rows.read_as(number)) else panic("a row is kept under its owner")
}
