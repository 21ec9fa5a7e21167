// Proves that what a member is told doesn't depend on anyone else's evidence or loans. Nothing
// calls this. It takes three steps, since a proof can't tell that two walks of a table go in the
// same order. So it leaves out the order of a member's own items.
import calls { CallError }
import time
import server/backend { Now, User }
import server/private_rows { Private }
import ./access { Folder }
import ./calendar
import ./cards
import ./state { Evidence, Loan, State }

// Adding, changing or removing a row on someone else's card makes no difference to a folder.
pub fn a_folder_has_nothing_of_anyone_elses(
  edit db: State,
  user: User,
  key: (Text, Int),
  row: Private<Evidence>?,
) -> Bool fails nothing {
  claim result

  if db.cards.get(key.0)?.account_id == user.id { return true }
  before = outcome(() => access.own_folder(db, user))
  set_row(edit db, key, row)
  before == outcome(() => access.own_folder(db, user))
}

// Nor does lending, renewing or returning a book on someone else's card.
pub fn a_folder_has_none_of_anyone_elses_loans(
  edit db: State,
  user: User,
  barcode: Text,
  row: Private<Loan>?,
) -> Bool fails nothing {
  claim result

  for owner in [db.borrower_of(barcode), row?.owner] {
    if owner is some(number) and db.cards.get(number)?.account_id == user.id { return true }
  }

  before = outcome(() => access.own_folder(db, user))
  set_loan(edit db, barcode, row)
  before == outcome(() => access.own_folder(db, user))
}

// No saved evidence or loan but what's in its folder makes a difference to a report, or to a
// refusal.
pub fn a_report_is_only_about_its_folder(
  edit db: State,
  folder: Folder,
  today: time.Date,
  key: (Text, Int),
  row: Private<Evidence>?,
  barcode: Text,
  loan: Private<Loan>?,
) -> ProofOnly<Bool> fails nothing {
  claim result

  before = outcome(() => cards.report(db, folder, today))
  set_row(edit db, key, row)
  set_loan(edit db, barcode, loan)
  after = outcome(() => cards.report(db, folder, today))
  proof_only(identical(before, after))
}

// The query adds nothing of its own to those two.
pub fn a_member_gets_the_report_on_their_folder(db: State, user: User, now: Now) -> ProofOnly<Bool>
    fails nothing {
  claim result

  meant = outcome(() => cards.report(db, access.own_folder(db, user), calendar.today(now)))
  sent = cards.mine(user, db, now) catch refusal {
    return proof_only(refusal is CallError(e) and identical(meant, :refused(e)))
  }

  proof_only(identical(meant, :replied(sent)))
}

fn set_row(edit db: State, key: (Text, Int), row: Private<Evidence>?) {
  if row is some(stored) { db.evidence.put(key, stored) } else { db.evidence.remove(key) }
}

fn set_loan(edit db: State, barcode: Text, row: Private<Loan>?) {
  if row is some(stored) { db.loans.put(barcode, stored) } else { db.loans.remove(barcode) }
}

type Outcome<T, E> = replied(T) | refused(E)

fn outcome<T, E>(ask: fn() -> T fails E) -> Outcome<T, E> {
  :replied(ask() catch refusal { return :refused(refusal) })
}
