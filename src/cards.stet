// A card as its holder sees it: its level, when that would drop, what to bring next, why, and
// the books that are out on it.
part card_promises

import time
import server/backend { Now, User }
import ../share/ladder { Ladder, Level, only_what_is_asked_for_is_missing }
import ./access { Folder }
import ./calendar
import ./kinds
import ./standing { Item, Voucher }
import ./state { Evidence, PersonName, Stamp, State, TakeBack }

pub data LevelLabel { rank: Int, name: Text, limit: Int }

// Any one of the `choices` is enough. Each has the names of the `fewest` items to bring.
pub data Goal { level: LevelLabel, fewest: Int, choices: List<List<Text>> }

pub data Drop { last_day: time.Date, to: LevelLabel, to_keep: Goal }

pub type Status = counts | repeat | not_asked_for | expired | withdrawn
pub data Signature { name: Text, day: time.Date }

pub data Details { kind: Text, source: Text, expires: time.Date? }

pub data ShownEvidence {
  key id: Int,
  details: Details?,  // A withdrawn item has none, since it may have been someone else's.
  status: Status,
  recorded: Signature,
  withdrawn: Signature?,
  reason: Text?,
}

pub data ShownTakeBack { by: Signature, reason: Text }

pub data ShownLoan {
  key id: Text,
  barcode: Text,
  title: Text,
  due: time.Date,
  renewals_left: Int,
  is_overdue: Bool,
}

// How many more books a card can borrow, or how many must come back before it can borrow one.
pub type Room = may_borrow(Int) | must_return(Int)

pub data CardReport {
  number: Text,
  name: PersonName,
  today: time.Date,
  level: LevelLabel,
  drop: Drop?,
  next: Goal?,
  shortcut: Goal?,  // The closest level, if that's above the next one. A tie goes to the higher.
  evidence: List<ShownEvidence>,
  take_backs: List<ShownTakeBack>,  // from the oldest
  loans: List<ShownLoan>,           // soonest due first, and then by barcode
  room: Room,
}

export query mine(user: User, db: State, now: Now) -> CardReport {
  claim if succeeds {
    result.is_true_of(db, access.own_folder(db, user), calendar.today(now))
  }

  // A member is never sent what a withdrawn item was.
  claim if succeeds {
    every item in result.evidence { item.status is not :withdrawn or item.details is none }
  }

  report(db, access.own_folder(db, user), calendar.today(now))
}

pub fn report(db: State, folder: Folder, today: time.Date) -> CardReport {
  claim if succeeds { result.is_true_of(db, folder, today) }
  claim if db.is_valid() and has_known_kinds(folder, db) { succeeds }

  items = items_in(db, folder)
  held = standing.held_on(items, today.day_number())
  rank = db.ladder.rank_for(held)
  var goals = List<Goal>()
  for higher in rank + 1..db.ladder.levels.size {
    invariant goals.size == higher - rank - 1
    invariant every at in 0..goals.size { goals[at].is_advice_for(db, rank + 1 + at, held) }

    goals.push(goal(db, higher, held))
  }

  CardReport {
    number: folder.number,
    name: folder.card.name,
    today,
    level: label(db.ladder, rank),
    drop: drop(db, items, today),
    next: goals.first(),
    shortcut: shortcut(goals),
    evidence: newest_first(db, folder, today),
    take_backs: folder.card.take_backs.map(it => ShownTakeBack {
      by: signature(db, it.stamp),
      reason: it.reason,
    }),
    loans: soonest_first(folder, today),
    room: room(folder.loans.size, db.ladder.levels[rank].limit),
  }
}

// How many books the card may have out on that day.
pub fn borrowing_limit(db: State, folder: Folder, day: time.Date) -> Int {
  claim every shown: CardReport {
    if shown.is_true_of(db, folder, day) { result == shown.level.limit }
  }

  db.ladder.levels[standing.rank_on(db.ladder, items_in(db, folder), day.day_number())].limit
}

fn room(out: Int, limit: Int) -> Room {
  if out < limit { :may_borrow(limit - out) } else { :must_return(out - limit + 1) }
}

fn soonest_first(folder: Folder, today: time.Date) -> List<ShownLoan> {
  claim lists_loans(result, folder, today)

  listed = folder.loans.map((barcode, loan) => ShownLoan {
    id: loan.id,
    barcode,
    title: loan.title,
    due: loan.due,
    renewals_left: loan.renewals_left,
    is_overdue: loan.is_overdue_on(today),
  })

  listed.sorted_by(it => (it.due.day_number(), it.barcode[..]))
}

// All that hasn't been withdrawn, including what has expired.
pub fn items_in(db: State, folder: Folder) -> List<Item> {
  claim every item: Item {
    result.has(item) == any _, evidence in folder.evidence {
      evidence.withdrawal is none and stands_for(db, evidence, item)
    }
  }

  folder.evidence.values().filter(it => it.withdrawal is none).map(it => item_for(db, it))
}

fn item_for(db: State, evidence: Evidence) -> Item {
  voucher = Voucher { kind: evidence.kind_id, source: db.main_source(evidence.source_key) }
  Item { voucher, last_day: evidence.expires?.day_number() }
}

pub fn label(ladder: Ladder, rank: Int) -> LevelLabel {
  level = ladder.levels[rank]
  LevelLabel { rank, name: level.name, limit: level.limit }
}

fn goal(db: State, rank: Int, held: [Text]) -> Goal {
  claim if succeeds { result.is_advice_for(db, rank, held) }
  claim if db.is_valid() { succeeds }

  choices = db.ladder.levels[rank].fewest_missing(held)
  prove every choice in choices {
    every id in choice {
      any it in db.ladder.levels[rank].combinations { it.kinds.has(id) }
    }
  } by {
    only_what_is_asked_for_is_missing(db.ladder.levels[rank], held, choice, id)
  }

  Goal {
    level: label(db.ladder, rank),
    fewest: choices[0].size,
    choices: choices.map(choice => choice.map(id => Text(kinds.find(db, id).name))),
  }
}

fn shortcut(goals: [Goal]) -> Goal? {
  next = try goals.first()
  closest = try goals.min_by(it => (it.fewest, -it.level.rank))
  if closest.level != next.level { closest } else { none }
}

fn drop(db: State, items: [Item], today: time.Date) -> Drop? {
  claim if succeeds { is_drop_for(result, db, items, today.day_number()) }
  claim if db.is_valid() { succeeds }

  last_day = try standing.last_day_at_level(db.ladder, items, today.day_number())
  left = standing.held_on(items, last_day + 1)
  Drop {
    last_day: time.Date.from_day_number(last_day),
    to: label(db.ladder, db.ladder.rank_for(left)),
    to_keep: goal(db, standing.rank_on(db.ladder, items, last_day), left),
  }
}

fn newest_first(db: State, folder: Folder, today: time.Date) -> List<ShownEvidence> {
  claim if succeeds { lists_all_of(result, db, folder, today) }
  claim if has_known_kinds(folder, db) { succeeds }

  longest = longest_lasting(db, folder)
  folder.evidence.keys().reversed().map(id => shown(db, folder, longest, id, today))
}

fn shown(
  db: State,
  folder: Folder,
  longest: Map<Voucher, Int>,
  id: Int,
  today: time.Date,
) -> ShownEvidence {
  proved require are_longest_in(longest, db, folder)
  claim if succeeds { result.id == id and result.is_true_of(db, folder, today) }
  claim if has_known_kinds(folder, db) { succeeds }

  evidence = folder.evidence[id]
  ShownEvidence {
    id,
    details: if evidence.withdrawal is none { details_of(db, evidence) } else { none },
    status: status(db, folder, longest, id, today),
    recorded: signature(db, evidence.recorded),
    withdrawn: evidence.withdrawal.map(it => signature(db, it.stamp)),
    reason: evidence.withdrawal?.reason,
  }
}

pub fn details_of(db: State, evidence: Evidence) -> Details {
  Details {
    kind: kinds.find(db, evidence.kind_id).name,
    source: evidence.source,
    expires: evidence.expires,
  }
}

fn signature(db: State, stamp: Stamp) -> Signature {
  Signature { name: db.signer_of(stamp).1.name, day: stamp.day }
}

// Of several items that count as one, the one that lasts longest is shown as counting.
fn status(
  db: State,
  folder: Folder,
  longest: Map<Voucher, Int>,
  id: Int,
  today: time.Date,
) -> Status {
  proved require are_longest_in(longest, db, folder)
  claim is_status_of(result, db, folder, id, today.day_number())

  evidence = folder.evidence[id]
  item = item_for(db, evidence)
  if evidence.withdrawal is not none { return :withdrawn }
  if not item.is_valid_on(today.day_number()) { return :expired }
  if not db.ladder.asks_for(evidence.kind_id) { return :not_asked_for }
  if longest[item.voucher] == id { :counts } else { :repeat }
}

// Returns the id of the item that lasts longest, for each kind and source. A tie goes to the
// oldest.
fn longest_lasting(db: State, folder: Folder) -> Map<Voucher, Int> {
  claim are_longest_in(result, db, folder)

  var longest = Map<Voucher, Int>()
  for id, evidence in folder.evidence {
    invariant every voucher, best in longest { is_standing_item(db, folder, best, voucher) }
    invariant every done, _ in folder.evidence {
      _rest.has(done) or is_matched(longest, db, folder, done)
    }

    if evidence.withdrawal is not none { continue }
    voucher = item_for(db, evidence).voucher
    best = longest.get(voucher) else id
    if (lasts_until(evidence), -id) >= (lasts_until(folder.evidence[best]), -best) {
      longest[voucher] = id
    }
  }

  longest
}

fn lasts_until(evidence: Evidence) -> Int { evidence.expires?.day_number() else Int.max_value() }
