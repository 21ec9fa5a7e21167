// Lending books against a card's limit, and renewing and returning them.
import calls
import time
import server/backend { Staff, Tx, User }
import server/private_rows { Private }
import ../share/barcodes
import ./access { Folder }
import ./calendar
import ./cards
import ./state { Loan, State }

pub type Title = state.Title

const loan_days = 21
const max_renewals = 2

// Returns the day that the book is due.
export mutation lend(
  staff: Staff,
  edit db: State,
  edit tx: Tx,
  number: Text,
  scanned: Text,
  title: Title,
) -> time.Date {
  _ = access.card_to_change(db, tx, number)
  barcode = barcode_in(scanned)
  if db.borrower_of(barcode) is some(other) {
    fail calls.invalid("It's already out to {access.find_card(db, other).name} (card {other}).")
  }

  today = calendar.today(tx.now)
  limit = cards.borrowing_limit(db, access.folder_at_desk(db, staff, number), today)
  out = db.books_out(number)
  if out >= limit {
    fail calls.invalid("This card already has {out} of {limit} out.")
  }

  due = due_from(today)
  loan = Loan { id: tx.new_id(), title, due, renewals_left: max_renewals }
  db.loans.insert(barcode, Private(number, loan))
  due
}

// Returns the day that the book is then due.
export mutation renew(
  _: User,
  edit db: State,
  edit tx: Tx,
  barcode: Text,
  loan_id: Text,
) -> time.Date {
  folder = folder_with_loan(db, tx, barcode, loan_id)
  (loan, today) = (folder.loans[barcode], calendar.today(tx.now))
  if loan.renewals_left <= 0 {
    fail calls.invalid("It has been renewed twice, so it has to come back.")
  }

  (out, limit) = (db.books_out(folder.number), cards.borrowing_limit(db, folder, today))
  if out > limit {
    fail calls.invalid(
      "This card has {out} of {limit} out, so {out - limit} must come back before it can renew."
    )
  }

  if loan.is_overdue_on(today) and not access.may_renew_overdue(tx, folder.card) {
    fail calls.forbidden("It's overdue, so ask at the desk to have it renewed.")
  }

  due = due_from(today)
  if due <= loan.due { fail calls.invalid("Renewing it today wouldn't make it due any later.") }
  renewed = Loan { ..loan, due, renewals_left: loan.renewals_left - 1 }
  db.loans.put(barcode, Private(folder.number, renewed))
  due
}

// The store keeps a reply for a day, in case it was lost, so this doesn't say which book it was.
pub data Returned { number: Text, name: Text, was_late: Bool }

export mutation return_scanned(_: Staff, edit db: State, edit tx: Tx, scanned: Text) -> Returned {
  barcode = barcode_in(scanned)
  if not db.loans.has(barcode) { fail calls.invalid("It isn't out.") }
  end_loan(edit db, tx, access.borrowers_folder(db, tx, barcode), barcode)
}

export mutation return_shown(
  _: Staff,
  edit db: State,
  edit tx: Tx,
  barcode: Text,
  loan_id: Text,
) -> Returned {
  end_loan(edit db, tx, folder_with_loan(db, tx, barcode, loan_id), barcode)
}

fn end_loan(edit db: State, tx: Tx, folder: Folder, barcode: Str) -> Returned {
  card = access.card_to_change(db, tx, folder.number)
  db.loans.remove(barcode)
  was_late = folder.loans[barcode].is_overdue_on(calendar.today(tx.now))
  Returned { number: folder.number, name: card.name, was_late }
}

// The book may have come back and gone out again since its loan was shown.
fn folder_with_loan(db: State, tx: Tx, barcode: Str, loan_id: Str) -> Folder {
  folder = access.borrowers_folder(db, tx, barcode)
  if folder.loans[barcode].id != loan_id { fail access.loan_has_ended() }
  folder
}

fn barcode_in(scanned: Str) -> Text {
  barcodes.read(scanned)
    else fail calls.invalid("A barcode is 1 to 32 characters from A–Z, 0–9 and hyphen.")
}

fn due_from(today: time.Date) -> time.Date {
  today.plus_days(loan_days) else panic("today isn't at the end of the year 9999")
}
