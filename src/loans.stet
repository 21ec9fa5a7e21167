// Lending books against a card's limit, and renewing, returning and passing them on.
import calls { CallError }
import time
import server/backend { Staff, Tx, User }
import server/private_rows { Private }
import ../share/barcodes
import ../share/dates
import ../share/loan_codes { NamedLoan }
import ./access { Folder, is_colleague }
import ./calendar
import ./cards
import ./state { Loan, State }

pub type Title = state.Title

const loan_days = 21
const max_renewals = 2

// Returns the day that the book is due.
export mutation lend(
  staff: Staff,
  edit db: State,
  edit tx: Tx,
  number: Text,
  scanned: Text,
  title: Title,
) -> time.Date {
  // The rules would be kept by a desk that refused everything, or that saved something else.
  spec book = barcodes.read(scanned)
  spec day = calendar.today((old tx).now)
  claim if succeeds { is_colleague(old db, old tx, number) }
  claim if access.folder_at_desk(old db, staff, number) returns folder {
    succeeds
      == (is_colleague(old db, old tx, number)
        and book is some(it)
        and (old db).loans.row(it) is none
        and folder.loans.size < cards.borrowing_limit(old db, folder, day))
  }

  claim if succeeds and book is some(it) {
    db.loans.differs_only_at((old db).loans, it) and is_new_loan(db, it, number, title, day, result)
  }

  // A refusal names the book's present loan, and offers to pass it on just when that's allowed.
  claim if is_colleague(old db, old tx, number) and book is some(it) and fails CallError(refusal) {
    if access.contents_of((old db).loans.row(it)) is some(loan)
        and access.may_see_loan(old db, old tx, it) {
      refusal.code == loan_codes.code_for(NamedLoan {
        id: loan.id,
        may_pass_on: may_pass_on(old db, old tx, it, number),
      })
    } else {
      refusal.code is none
    }
  }

  access.check_may_change(db, tx, number)
  barcode = barcode_in(scanned)
  if db.loans.has(barcode) {
    fail already_out(tx, access.borrowers_folder(db, tx, barcode), barcode, number)
  }

  check_room(db, access.folder_at_desk(db, staff, number), calendar.today(tx.now))
  start_loan(edit db, edit tx, number, barcode, title)
}

// The refusal of a scan for the card `number`. It offers `lend_instead` only where that's allowed.
fn already_out(tx: Tx, other: Folder, barcode: Str, number: Str) -> CallError {
  out_to = "It's already out to {other.card.name} (card {other.number})."
  is_own = not access.may_change(tx.user_id, other.card)
  loan = NamedLoan {
    id: other.loans[barcode].id,
    may_pass_on: other.number != number and not is_own,
  }

  message: Text = if is_own { "{out_to} {access.own_card_refusal}" } else { out_to }
  calls.invalid(message).with_code(loan_codes.code_for(loan))
}

// What has become of the loan that a refusal named. It's `here` if that has ended, and the book is
// now on the card that it was refused for.
pub type Fate = still_out | ended | here(due: time.Date)

pub data Followed { barcode: Text, loan_id: Text }

// A screen asks about all of its refusals at once, since a query for each would hold up its scans.
export query fates_of(staff: Staff, db: State, number: Text, loans: List<Followed>) -> List<Fate> {
  claim succeeds and result.size == loans.size and every at in 0..loans.size {
    result[at].is_true_of(db, number, loans[at].barcode, loans[at].loan_id)
  }

  loans.map(it => fate_of(staff, db, number, it.barcode, it.loan_id))
}

fn fate_of(staff: Staff, db: State, number: Str, barcode: Str, loan_id: Str) -> Fate {
  claim result.is_true_of(db, number, barcode, loan_id)

  loan = access.loan_at_desk(db, staff, barcode) else return :ended
  if loan.id == loan_id { return :still_out }
  if db.borrower_of(barcode) == number { :here(loan.due) } else { :ended }
}

pub data PassedOn { due: time.Date, returned: Returned }

// Ends the loan that a scan was refused for, and lends its book to this card.
export mutation lend_instead(
  staff: Staff,
  edit db: State,
  edit tx: Tx,
  number: Text,
  scanned: Text,
  title: Title,
  loan_id: Text,
) -> PassedOn {
  spec book = barcodes.read(scanned)
  spec day = calendar.today((old tx).now)
  claim if succeeds { is_colleague(old db, old tx, number) }
  claim if access.folder_at_desk(old db, staff, number) returns folder {
    succeeds
      == (book is some(it)
        and is_shown(old db, it, loan_id)
        and may_pass_on(old db, old tx, it, number)
        and folder.loans.size < cards.borrowing_limit(old db, folder, day))
  }

  claim if succeeds and book is some(it) {
    is_new_loan(db, it, number, title, day, result.due)
      and result.returned.describes(old db, old tx, it)
  }

  // Whatever the answer, no book is lost or gained, and no other book's loan changes.
  claim every barcode: Text {
    (db.loans.row(barcode) is none) == ((old db).loans.row(barcode) is none)
      and if fails or book != barcode {
        identical(db.loans.row(barcode), (old db).loans.row(barcode))
      }
  }

  // The page takes the old borrower's name away on these answers, so a full card mustn't hide them.
  claim if is_colleague(old db, old tx, number)
      and book is some(it)
      and not is_shown(old db, it, loan_id) {
    fails CallError(refusal)
      and refusal == match due_on(old db, number, it) {
        some(due) => already_here(due)
        none => access.loan_has_ended()
      }
  }

  access.check_may_change(db, tx, number)
  barcode = barcode_in(scanned)
  if fate_of(staff, db, number, barcode, loan_id) is :here(due) { fail already_here(due) }

  other = folder_with_loan(db, tx, barcode, loan_id)
  if other.number == number { fail calls.invalid("It's already on this card.") }
  check_room(db, access.folder_at_desk(db, staff, number), calendar.today(tx.now))

  returned = end_loan(edit db, tx, other, barcode)
  PassedOn { due: start_loan(edit db, edit tx, number, barcode, title), returned }
}

fn already_here(due: time.Date) -> CallError {
  calls.not_found("It's on this card, and due on {dates.written(due)}.")
    .with_code(loan_codes.code_for_here(due))
}

fn check_room(db: State, folder: Folder, today: time.Date) {
  (out, limit) = (db.books_out(folder.number), cards.borrowing_limit(db, folder, today))
  if out >= limit {
    fail calls.invalid("This card already has {out} of {limit} out.")
  }
}

// Returns the day that the book is due.
fn start_loan(edit db: State, edit tx: Tx, number: Str, barcode: Str, title: Title) -> time.Date {
  claim is_new_loan(db, barcode, number, title, calendar.today((old tx).now), result)

  due = due_from(calendar.today(tx.now))
  loan = Loan { id: tx.new_id(), title, due, renewals_left: max_renewals }
  spec made = loan
  db.loans.insert(barcode, Private(number, loan))
  prove identical(access.contents_of(db.loans.row(barcode)), some(made))
  due
}

// Returns the day that the book is then due.
export mutation renew(
  _: User,
  edit db: State,
  edit tx: Tx,
  barcode: Text,
  loan_id: Text,
) -> time.Date {
  spec earlier = (old db).loans.row(barcode)

  // Another's loan gets a member the same answer as one that doesn't exist.
  claim if not access.may_see_loan(old db, old tx, barcode) {
    fails CallError(refusal) and refusal == access.loan_has_ended()
  }

  claim if access.borrowers_folder(old db, old tx, barcode) returns folder {
    succeeds == (is_shown(old db, barcode, loan_id) and may_renew(old db, old tx, folder, barcode))
  }

  claim if succeeds {
    access.contents_of(earlier) is some(was)
      and db.loans.row(barcode)?.owner == earlier?.owner
      and access.contents_of(db.loans.row(barcode)) is some(loan)
      and (loan.id, loan.title, loan.due) == (was.id, was.title, result)
      and loan.renewals_left == was.renewals_left - 1
      and calendar.today((old tx).now).plus_days(21) == result
  }

  claim db.loans.differs_only_at((old db).loans, barcode)

  folder = folder_with_loan(db, tx, barcode, loan_id)
  (loan, today) = (folder.loans[barcode], calendar.today(tx.now))
  if loan.renewals_left <= 0 {
    fail calls.invalid("It has been renewed twice, so it has to come back.")
  }

  (out, limit) = (db.books_out(folder.number), cards.borrowing_limit(db, folder, today))
  if out > limit {
    fail calls.invalid(
      "This card has {out} of {limit} out, so {out - limit} must come back before it can renew."
    )
  }

  if loan.is_overdue_on(today) and not access.may_renew_overdue(tx, folder.card) {
    fail calls.forbidden("It's overdue, so ask at the desk to have it renewed.")
  }

  due = due_from(today)
  if due <= loan.due {
    fail calls.invalid("Renewing it today wouldn't make it due any later.")
  }

  renewed = Loan { ..loan, due, renewals_left: loan.renewals_left - 1 }
  spec made = renewed
  db.loans.put(barcode, Private(folder.number, renewed))
  prove identical(access.contents_of(db.loans.row(barcode)), some(made))
  due
}

// The store keeps a reply for a day, in case it was lost, so this doesn't say which book it was.
pub data Returned { number: Text, name: Text, was_late: Bool }

export mutation return_scanned(_: Staff, edit db: State, edit tx: Tx, scanned: Text) -> Returned {
  spec book = barcodes.read(scanned)
  claim succeeds == (book is some(it) and may_return(old db, old tx, it))
  claim if succeeds and book is some(it) { result.is_true_of(old db, db, old tx, it) }

  barcode = barcode_in(scanned)
  if not db.loans.has(barcode) { fail calls.invalid("It isn't out.") }
  end_loan(edit db, tx, access.borrowers_folder(db, tx, barcode), barcode)
}

export mutation return_shown(
  _: Staff,
  edit db: State,
  edit tx: Tx,
  barcode: Text,
  loan_id: Text,
) -> Returned {
  claim succeeds == (is_shown(old db, barcode, loan_id) and may_return(old db, old tx, barcode))
  claim if succeeds { result.is_true_of(old db, db, old tx, barcode) }

  end_loan(edit db, tx, folder_with_loan(db, tx, barcode, loan_id), barcode)
}

fn end_loan(edit db: State, tx: Tx, folder: Folder, barcode: Str) -> Returned {
  card = access.card_to_change(db, tx, folder.number)
  db.loans.remove(barcode)
  was_late = folder.loans[barcode].is_overdue_on(calendar.today(tx.now))
  Returned { number: folder.number, name: card.name, was_late }
}

// The book may have come back and gone out again since its loan was shown.
fn folder_with_loan(db: State, tx: Tx, barcode: Str, loan_id: Str) -> Folder {
  claim succeeds == (access.may_see_loan(db, tx, barcode) and is_shown(db, barcode, loan_id))
  claim if succeeds {
    identical(result, access.borrowers_folder(db, tx, barcode))
      and result.loans.get(barcode) == access.contents_of(db.loans.row(barcode))
  }

  claim if fails refusal { refusal == access.loan_has_ended() }

  folder = access.borrowers_folder(db, tx, barcode)
  if folder.loans[barcode].id != loan_id { fail access.loan_has_ended() }
  folder
}

fn barcode_in(scanned: Str) -> Text {
  barcodes.read(scanned)
    else fail calls.invalid("A barcode is 1 to 32 characters from A–Z, 0–9 and hyphen.")
}

fn due_from(today: time.Date) -> time.Date {
  today.plus_days(loan_days) else panic("today isn't at the end of the year 9999")
}

// ## What the claims above mean

spec fn is_shown(db: State, barcode: Str, loan_id: Str) -> Bool {
  access.contents_of(db.loans.row(barcode))?.id == loan_id
}

// The day that the book is due, if it's on that card.
spec fn due_on(db: State, number: Str, barcode: Str) -> time.Date? {
  row = db.loans.row(barcode)
  if row?.owner == number { access.contents_of(row)?.due } else { none }
}

spec fn Fate.is_true_of(self, db: State, number: Str, barcode: Str, loan_id: Str) -> Bool {
  match self {
    :still_out => is_shown(db, barcode, loan_id)
    :ended => not is_shown(db, barcode, loan_id) and due_on(db, number, barcode) is none
    :here(due) => not is_shown(db, barcode, loan_id) and due_on(db, number, barcode) == due
  }
}

spec fn is_new_loan(
  db: State,
  barcode: Str,
  number: Str,
  title: Str,
  day: time.Date,
  due: time.Date,
) -> Bool {
  db.loans.row(barcode)?.owner == number
    and access.contents_of(db.loans.row(barcode)) is some(loan)
    and (loan.title, loan.due, loan.renewals_left) == (title, due, 2)
    and day.plus_days(21) == due
}

spec fn may_renew(db: State, tx: Tx, folder: Folder, barcode: Str) -> Bool {
  loan = folder.loans.get(barcode) else return false
  today = calendar.today(tx.now)
  is_holder = folder.card.account_id == tx.user_id
  (is_colleague(db, tx, folder.number) or (is_holder and today <= loan.due))
    and loan.renewals_left > 0
    and folder.loans.size <= cards.borrowing_limit(db, folder, today)
    and today.plus_days(21) is some(due)
    and due > loan.due
}

spec fn may_return(db: State, tx: Tx, barcode: Str) -> Bool {
  db.loans.row(barcode) is some(row) and is_colleague(db, tx, row.owner)
}

// Whether the book is on another card than this one, and neither is the caller's.
spec fn may_pass_on(db: State, tx: Tx, barcode: Str, number: Str) -> Bool {
  is_colleague(db, tx, number)
    and may_return(db, tx, barcode)
    and db.loans.row(barcode)?.owner != number
}

// Whether just this book's loan has gone, and the reply says whose it was and if it was late.
spec fn Returned.is_true_of(self, before: State, after: State, tx: Tx, barcode: Str) -> Bool {
  after.loans.row(barcode) is none
    and after.loans.differs_only_at(before.loans, barcode)
    and @describes(before, tx, barcode)
}

spec fn Returned.describes(self, db: State, tx: Tx, barcode: Str) -> Bool {
  db.loans.row(barcode)?.owner == @number
    and db.cards.row(@number)?.name == @name
    and access.contents_of(db.loans.row(barcode)) is some(loan)
    and @was_late == (calendar.today(tx.now) > loan.due)
}
