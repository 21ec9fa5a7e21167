// Recording what someone brings to the desk, and withdrawing a mistake.
import calls
import time
import unicode
import server/backend { Now, Staff, Tx }
import server/private_rows { Private }
import ./access { is_colleague }
import ./calendar
import ./kinds
import ./preview { Effect, effect_of }
import ./sources
import ./state { Evidence, Kind, max_items, Reason, Stamp, State, Withdrawal }

pub type SourceName = state.SourceName

pub data NewEvidence { kind_id: Text, source: SourceName, expires: time.Date? }

export mutation record(_: Staff, edit db: State, edit tx: Tx, number: Text, brought: NewEvidence) {
  // The rules would be kept by a desk that refused everything, or that saved something else.
  claim succeeds
    == (is_colleague(old db, old tx, number)
      and (old db).evidence.count_under(number) < 2_000
      and is_acceptable(old db, brought, calendar.today(tx.now)))
  spec key = (number, (old db).evidence.count_under(number) + 1)
  claim if succeeds {
    (old db).evidence.row(key) is none
      and db.evidence.row(key) == Private(number, as_saved(brought, Stamp(tx)))
  }

  claim db.evidence.differs_only_at((old db).evidence, key)

  access.check_may_change(db, tx, number)
  item = checked(db, number, brought, Stamp(tx))
  db.evidence.insert((number, db.evidence.count_under(number) + 1), Private(number, item))
}

// Gives none if the item isn't acceptable, and leaves `record` to say why.
export query preview(
  staff: Staff,
  db: State,
  now: Now,
  number: Text,
  brought: NewEvidence,
) -> Effect? {
  today = calendar.today(now)
  folder = access.folder_at_desk(db, staff, number)
  item = checked(db, number, brought, Stamp { account_id: staff.id, day: today }) catch _ {
    return none
  }

  effect_of(db, folder, item, today)
}

// Evidence is never edited, so its id is enough to say what the person was looking at.
export mutation withdraw(
  _: Staff,
  edit db: State,
  edit tx: Tx,
  number: Text,
  id: Int,
  reason: Reason,
) {
  spec earlier = access.contents_of((old db).evidence.row((number, id)))
  claim succeeds
    == (is_colleague(old db, old tx, number) and earlier is some(item) and item.withdrawal is none)
  claim if succeeds and earlier is some(item) {
    db.evidence.row((number, id))
      == Private(number, Evidence { ..item, withdrawal: Withdrawal { stamp: Stamp(tx), reason } })
  }

  claim db.evidence.differs_only_at((old db).evidence, (number, id))

  var item = access.evidence_to_change(db, tx, number, id)
  if item.withdrawal is not none { fail calls.invalid("That has already been withdrawn.") }
  item.withdrawal = Withdrawal { stamp: Stamp(tx), reason }
  spec made = item
  db.evidence.put((number, id), Private(number, item))
  prove identical(access.contents_of(db.evidence.row((number, id))), some(made))
}

fn checked(db: State, number: Str, brought: NewEvidence, recorded: Stamp) -> Evidence {
  if db.evidence.count_under(number) >= max_items {
    most = max_items.with_commas()
    fail calls.invalid(
      "A card holds up to {most} items, counting expired and withdrawn ones, so this one is full."
    )
  }

  (kind_id, source, expires) = (brought.kind_id, unicode.trim(brought.source), brought.expires)
  kind = kinds.find(db, kind_id)
  if kind.is_retired {
    fail calls.invalid("The library no longer accepts that kind of evidence.", field: "kind_id")
  }

  source_key = sources.key_for(source)
  if source_key.is_empty() {
    fail calls.invalid("Enter the source's name.", field: "source")
  }

  check_expiry(kind, expires, recorded.day)
  Evidence { kind_id, source, source_key, expires, recorded }
}

fn check_expiry(kind: Kind, expires: time.Date?, today: time.Date) {
  if expires is some(day) and day < today {
    fail calls.invalid("That date has passed, so this wouldn't count.", field: "expires")
  }

  months = kind.max_months else return
  latest = today.plus_months(months) else time.Date { year: 9999, month: 12, day: 31 }
  if not (expires is some(day) and day <= latest) {
    limit = months.with_noun("month", "months")
    fail calls.invalid("Enter a date within {limit}. It can't count for longer.", field: "expires")
  }
}

// ## What the claims above mean

spec fn is_acceptable(db: State, brought: NewEvidence, today: time.Date) -> Bool {
  db.kinds.row(brought.kind_id) is some(kind)
    and not kind.is_retired
    and not sources.key_for(unicode.trim(brought.source)).is_empty()
    and state.expires_within_limits(brought.expires, kind, today)
}

spec fn as_saved(brought: NewEvidence, recorded: Stamp) -> Evidence {
  source = unicode.trim(brought.source)
  Evidence {
    kind_id: brought.kind_id,
    source,
    source_key: sources.key_for(source),
    expires: brought.expires,
    recorded,
  }
}
