// What the server saves. rules.stet has the rules that every change has to follow.
part rules

import time
import server/members
import server/private_rows { Private }
import server/saved_state
import server/store
import ../share/barcodes
import ../share/ladder { Ladder, only_basic }
import ./access
import ./calendar
import ./cards { borrowing_limit }
import ./names
import ./roles { Role }
import ./sources

// A form shows the message that follows each `where`.
pub type PersonName = Text
  where not it.is_blank() and it.char_count() <= 100, "Enter a name of up to 100 characters."

// Every account has one card. A card that's issued at the desk has no account, until its holder
// wants one.
pub data Card {
  name: PersonName,
  account_id: Text?,
  issued: time.Date,
  take_backs: List<TakeBack> = [],  // from the oldest
}

// A head librarian took the card from its account. Its next holder reads this, so it doesn't say
// which account that was.
pub data TakeBack { stamp: Stamp, reason: Reason }

pub data CardIndexes { account: store.Index<Text> }

pub CardIndexes is store.Indexes<Text, Card> {
  fn add_keys(edit self, _number: Text, card: Card) {
    if card.account_id is some(id) { @account.add_unique(id) }
  }
}

pub type KindName = Text
  where not it.is_blank() and it.char_count() <= 40, "Enter a name of up to 40 characters."

pub type Hint = Text where it.char_count() <= 200, "Keep this to 200 characters."
pub type Months = Int where 1 <= it <= 240, "Choose from 1 to 240 months, or leave this blank."

// A kind of evidence, such as a community letter. The desk no longer accepts one that's retired.
pub data Kind { name: KindName, hint: Hint, max_months: Months?, is_retired: Bool = false }

pub type SourceName = Text
  where not it.is_blank() and it.char_count() <= 100, "Say who it's from, in up to 100 characters."

pub type Reason = Text
  where not it.is_blank() and it.char_count() <= 200, "Give a reason, in up to 200 characters."

// Who on the staff did something, and when.
pub data Stamp { account_id: Text, day: time.Date }

pub fn Stamp.new(tx: saved_state.Tx) -> Stamp {
  Stamp { account_id: tx.user_id, day: calendar.today(tx.now) }
}

pub data Withdrawal { stamp: Stamp, reason: Reason }

// Something that a person brought to the desk. It counts through the day that it `expires`.
pub data Evidence {
  kind_id: Text,
  source: SourceName,
  source_key: Text,  // This is the same however the source was spelled.
  expires: time.Date?,
  recorded: Stamp,
  withdrawal: Withdrawal? = none,
}

// The time that a card takes to open grows with the square of its items. Some were saved with more.
pub const max_items = 2_000

pub type Title = Text where it.char_count() <= 200, "Keep the title to 200 characters."

// A book that's out. Its `id` tells it from any earlier or later loan of the same book.
pub data Loan { id: Text, title: Title, due: time.Date, renewals_left: Int }

pub fn Loan.is_overdue_on(self, day: time.Date) -> Bool { @due < day }

pub data LoanIndexes { card: store.Index<Text> }

pub LoanIndexes is store.Indexes<Text, Private<Loan>> {
  fn add_keys(edit self, _barcode: Text, row: Private<Loan>) { @card.add(row.owner) }
}

pub type State {
  pub ladder: Ladder = only_basic(),
  pub kinds: store.Table<Text, Kind> = store.Table(),                               // by id
  pub cards: store.Table<Text, Card, store.InMemory, CardIndexes> = store.Table(),  // by number

  // By the card's number, which is also the row's owner, and then 1, 2, 3 and so on.
  pub evidence: store.Table<(Text, Int), Private<Evidence>> = store.Table(),

  // From a source's key to that of the source that it's another name for.
  pub merged_sources: store.Table<Text, Text> = store.Table(),

  // By barcode, so a book can't be out twice. A row's owner is the card's number.
  pub loans: store.Table<Text, Private<Loan>, store.InMemory, LoanIndexes> = store.Table(),
}

pub State is store.Tables

pub const database = saved_state.Database<State>.new()

// Users sign in with an email address that they've shown is theirs. Their session is in a cookie.
pub const store_options: saved_state.Options = saved_state.Options {
  members: members.Options {
    token_transport: :cookie,
    names: :confirmed_emails,
    // So that a head librarian who leaves can be removed by another.
    top_role: Role.head_librarian.rank(),
  },
}

pub fn State.accepts(self, kind_id: Str) -> Bool {
  claim result == (@kinds.row(kind_id) is some(kind) and not kind.is_retired)

  @kinds.get(kind_id)?.is_retired == false
}

pub fn State.accepts_all_for(self, ladder: Ladder) -> Bool {
  claim result == every level in ladder.levels {
    every id in level.kinds() { @accepts(id) }
  }

  ladder.levels.all(level => level.kinds().all(id => @accepts(id)))
}

const first_card_number = 100_001

// Returns the new card's number. Cards are never removed, so no number comes twice.
pub fn State.issue_card(edit self, take card: Card) -> Text {
  number: Text = "{first_card_number + @cards.size()}"
  @cards.insert(number, card)
  number
}

// Returns an account's card, and its number.
pub fn State.card_of(self, account_id: Str) -> (Text, Card)? {
  @cards.find(it => it.account, account_id)
}

// Returns the card of whoever made a stamp, and its number.
pub fn State.signer_of(self, stamp: Stamp) -> (Text, Card) {
  claim @cards.row(result.0) == result.1 and result.1.account_id == stamp.account_id

  @card_of(stamp.account_id) else panic("an account that's in a stamp keeps its card")
}

// Returns the key that a source is counted under.
pub fn State.main_source(self, key: Str) -> Text { @merged_sources.get(key) else key }

// Returns the number of the card that a book is out on.
pub fn State.borrower_of(self, barcode: Str) -> Text? { @loans.get(barcode)?.owner }

pub fn State.books_out(self, number: Str) -> Int {
  // The store stops counting there.
  claim result == min(@count_loans(number), 1 << 50)

  @loans.count_by(it => it.card, number)
}

pub spec fn State.count_loans(self, number: Str) -> Int {
  @loans.rows_with(it => it.card, number).size()
}
