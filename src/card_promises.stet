// Carries the promises in promises.stet, which are about plain items, over to the evidence that's
// saved. None of this runs.
part of cards

spec fn stands_for(db: State, evidence: Evidence, item: Item) -> Bool {
  item.voucher.kind == evidence.kind_id
    and item.voucher.source == counted_under(db, evidence)
    and item.last_day == evidence.expires?.day_number()
}

spec fn counted_under(db: State, evidence: Evidence) -> Text {
  db.merged_sources.row(evidence.source_key) else evidence.source_key
}

fn rank_of(db: State, folder: Folder, day: Int) -> Int {
  standing.rank_on(db.ladder, items_in(db, folder), day)
}

// Whether `larger` has all of the evidence in `folder`, under the same ids.
spec fn is_within(folder: Folder, larger: Folder) -> Bool {
  every id, evidence in folder.evidence { larger.evidence.get(id) == evidence }
}

pub proof fn recording_evidence_never_lowers_a_card(
  db: State,
  folder: Folder,
  larger: Folder,
  day: Int,
) {
  require is_within(folder, larger)
  claim rank_of(db, larger, day) >= rank_of(db, folder, day)

  standing.adding_evidence_never_lowers_a_card(
    db.ladder,
    items_in(db, folder),
    items_in(db, larger),
    day,
  )
}

// The card is just what it would be if that evidence had never been brought.
pub proof fn withdrawn_evidence_counts_for_nothing(
  db: State,
  folder: Folder,
  larger: Folder,
  day: Int,
) {
  require is_within(folder, larger)
  require every id, added in larger.evidence {
    folder.evidence.has(id) or added.withdrawal is not none
  }

  claim rank_of(db, larger, day) == rank_of(db, folder, day)

  standing.a_second_item_from_one_source_adds_nothing(
    db.ladder,
    items_in(db, folder),
    items_in(db, larger),
    day,
  )
}

// One source is one key, or two keys that have been merged.
pub proof fn two_letters_from_one_source_count_as_one(
  db: State,
  folder: Folder,
  larger: Folder,
  first_id: Int,
  today: time.Date,
) {
  require is_within(folder, larger)
  require folder.evidence.has(first_id)

  spec first = folder.evidence[first_id]

  require first.withdrawal is none and not (first.expires is some(day) and day < today)
  require every id, added in larger.evidence {
    folder.evidence.has(id)
      or (added.kind_id == first.kind_id and counted_under(db, added) == counted_under(db, first))
  }

  claim rank_of(db, larger, today.day_number()) == rank_of(db, folder, today.day_number())

  if first.expires is some(day) { time.epoch_day_is_monotonic(day, today) }
  standing.a_second_item_from_one_source_adds_nothing(
    db.ladder,
    items_in(db, folder),
    items_in(db, larger),
    today.day_number(),
  )
}
