// The desk's list of every card, and issuing a card to someone who walks in.
import fields
import text_search
import time
import extra/data_table { Query, ServerPage }
import extra/text_order
import server/backend { Now, Staff, Tx }
import ../share/dates
import ./access { Folder }
import ./calendar
import ./cards { CardReport, Details, LevelLabel }
import ./standing
import ./state { Card, Evidence, PersonName, State }

// `last_day` is none if the level doesn't run out.
pub data Holder {
  number: Text,
  name: Text,
  level: LevelLabel,
  last_day: time.Date?,
  drops_soon: Bool,
  books_out: Int,
  books_overdue: Int,
}

pub Holder is fields.Fields

pub data LevelTotal { level: LevelLabel, cards: Int }

// The totals are of every card, whatever was searched for.
pub data Roll {
  page: ServerPage<Holder>,
  totals: List<LevelTotal>,
  dropping_soon: Int,
  books_out: Int,
  books_overdue: Int,
}

export query roll(staff: Staff, db: State, now: Now, query: Query) -> Roll {
  today = calendar.today(now)
  everyone = access.every_folder(db, staff).map(folder => holder(db, folder, today))
  var found = everyone.filter(it => matches(it, query))
  sort(edit found, query.order("name"))
  Roll {
    page: query.page_of(found),
    totals: List.filled_by(db.ladder.levels.size, rank => LevelTotal {
      level: cards.label(db.ladder, rank),
      cards: everyone.count(it => it.level.rank == rank),
    }),
    dropping_soon: everyone.count(it => it.drops_soon),
    books_out: everyone.sum(it => it.books_out),
    books_overdue: everyone.sum(it => it.books_overdue),
  }
}

// The card numbers of the staff who recorded and withdrew an item, since two may share a name.
// They aren't in the report, which members get too.
pub data Signers { recorded: Text, withdrawn: Text? }

pub data DeskCard {
  report: CardReport,
  signers: Map<Int, Signers>,    // by the item's id
  withdrawn: Map<Int, Details>,  // what the report leaves out, by the item's id
  issued: time.Date,
  has_account: Bool,
  may_change: Bool,
  may_take_back: Bool,
}

export query card(staff: Staff, db: State, now: Now, number: Text) -> DeskCard {
  claim if succeeds {
    result.report.is_true_of(db, access.folder_at_desk(db, staff, number), calendar.today(now))
  }

  claim if succeeds {
    are_signers_in(result.signers, db, access.folder_at_desk(db, staff, number))
  }

  claim if succeeds {
    are_withdrawn_in(result.withdrawn, db, access.folder_at_desk(db, staff, number))
  }

  folder = access.folder_at_desk(db, staff, number)
  DeskCard {
    report: cards.report(db, folder, calendar.today(now)),
    signers: signers_in(db, folder),
    withdrawn: withdrawn_in(db, folder),
    issued: folder.card.issued,
    has_account: folder.card.account_id is not none,
    may_change: access.may_change(staff.id, folder.card),
    may_take_back: access.is_head_librarian(staff),
  }
}

fn signers_in(db: State, folder: Folder) -> Map<Int, Signers> {
  claim are_signers_in(result, db, folder)

  var signers = Map<Int, Signers>()
  for id, item in folder.evidence {
    signers[id] = Signers {
      recorded: db.signer_of(item.recorded).0,
      withdrawn: item.withdrawal.map(it => db.signer_of(it.stamp).0),
    }
  }

  signers
}

spec fn are_signers_in(signers: Map<Int, Signers>, db: State, folder: Folder) -> Bool {
  every id, item in folder.evidence { signers.get(id) is some(shown) and shown.are_of(db, item) }
}

// Whether each number is that of the card whose account did it.
spec fn Signers.are_of(self, db: State, item: Evidence) -> Bool {
  db.cards.row(@recorded)?.account_id == item.recorded.account_id
    and (@withdrawn is none) == (item.withdrawal is none)
    and (if @withdrawn is some(number) {
      db.cards.row(number)?.account_id == item.withdrawal?.stamp.account_id
    })
}

fn withdrawn_in(db: State, folder: Folder) -> Map<Int, Details> {
  claim if succeeds { are_withdrawn_in(result, db, folder) }

  var withdrawn = Map<Int, Details>()
  for id, item in folder.evidence {
    if item.withdrawal is not none { withdrawn[id] = cards.details_of(db, item) }
  }

  withdrawn
}

spec fn are_withdrawn_in(withdrawn: Map<Int, Details>, db: State, folder: Folder) -> Bool {
  every id, item in folder.evidence {
    item.withdrawal is none or (withdrawn.get(id) is some(shown) and shown.are_of(db, item))
  }
}

// Returns the new card's number. It takes nothing but a name.
export mutation issue(_: Staff, edit db: State, edit tx: Tx, name: PersonName) -> Text {
  db.issue_card(Card { name, account_id: none, issued: calendar.today(tx.now) })
}

fn holder(db: State, folder: Folder, today: time.Date) -> Holder {
  // The desk's list never disagrees with what the card's holder is shown.
  claim if cards.report(db, folder, today) returns shown {
    result.number == shown.number
      and result.level == shown.level
      and result.last_day == shown.drop?.last_day
      and result.books_out == shown.loans.size
      and (result.books_overdue > 0) == shown.loans.any(it => it.is_overdue)
  }

  books_overdue = folder.loans.count((_, loan) => loan.is_overdue_on(today))
  prove (books_overdue > 0) == any _, loan in folder.loans { today > loan.due }

  items = cards.items_in(db, folder)
  last_day = standing.last_day_at_level(db.ladder, items, today.day_number())
    .map(day => time.Date.from_day_number(day))
  Holder {
    number: folder.number,
    name: folder.card.name,
    level: cards.label(db.ladder, standing.rank_on(db.ladder, items, today.day_number())),
    last_day,
    drops_soon: last_day is some(day) and dates.is_soon(day, today),
    books_out: folder.loans.size,
    books_overdue,
  }
}

fn matches(holder: Holder, query: Query) -> Bool {
  ranks = query.filter_values("level")
  (ranks.is_empty() or ranks.has("{holder.level.rank}"))
    and (holder.drops_soon or query.filter_value("soon").is_empty())
    and (holder.books_overdue > 0 or query.filter_value("overdue").is_empty())
    and query.search_words().all(word => {
      text_search.contains(holder.name, word) or holder.number.contains(word)
    })
}

fn sort(edit holders: List<Holder>, order: data_table.Sort) {
  match order.field {
    "number" => holders.sort_by(it => it.number[..])
    "level" | "limit" => holders.sort_by(it => it.level.rank)
    "out" => holders.sort_by(it => it.books_out)
    "last_day" => holders.sort_by(it => it.last_day?.day_number() else Int.max_value())
    else => text_order.sort_by(edit holders, it => it.name)
  }

  if order.is_descending { holders.reverse() }
}
