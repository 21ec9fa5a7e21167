// Carries the promises in promises.stet, which are about plain items, over to the evidence that's
// saved. None of this runs.
part of cards

// ## What a report says

pub spec fn CardReport.is_true_of(self, db: State, folder: Folder, today: time.Date) -> Bool {
  items = items_in(db, folder)
  held = standing.held_on(items, today.day_number())
  rank = standing.rank_on(db.ladder, items, today.day_number())
  @number == folder.number
    and @name == folder.card.name
    and @today == today
    and lists_all_of(@evidence, db, folder, today)
    and lists_take_backs(@take_backs, db, folder.card.take_backs)
    and lists_loans(@loans, folder, today)
    and is_room_for(@room, folder.loans.size, @level.limit)
    and @level.is_for(db.ladder, rank)
    and is_drop_for(@drop, db, items, today.day_number())
    and (@next is none) == (rank == db.ladder.levels.size - 1)
    and (if @next is some(next) { next.is_advice_for(db, rank + 1, held) })
    and (if @shortcut is some(closest) {
      closest.level.rank > rank + 1 and closest.is_advice_for(db, closest.level.rank, held)
    })
    and (if (@shortcut else @next) is some(closest) {
      closest.is_closest_above(db.ladder, rank, held)
    })
}

spec fn LevelLabel.is_for(self, ladder: Ladder, rank: Int) -> Bool {
  0 <= rank < ladder.levels.size
    and @rank == rank
    and @name == ladder.levels[rank].name
    and @limit == ladder.levels[rank].limit
}

// Whether it names each choice of `fewest_missing`, which is proved to be enough and the fewest.
spec fn Goal.is_advice_for(self, db: State, rank: Int, held: [Text]) -> Bool {
  if not @level.is_for(db.ladder, rank) { return false }
  wanted = db.ladder.levels[rank].fewest_missing(held)
  @choices.size == wanted.size > 0 and every at in 0..wanted.size {
    wanted[at].size == @fewest and are_names_of(@choices[at], db, wanted[at])
  }
}

spec fn are_names_of(names: [Text], db: State, kind_ids: [Text]) -> Bool {
  names.size == kind_ids.size
    and every at in 0..names.size { db.kinds.row(kind_ids[at])?.name == names[at] }
}

// No level above `rank` takes fewer items, and none above this goal takes as few.
spec fn Goal.is_closest_above(self, ladder: Ladder, rank: Int, held: [Text]) -> Bool {
  every other in rank + 1..ladder.levels.size {
    every choice in ladder.levels[other].fewest_missing(held) {
      choice.size > @fewest or (choice.size == @fewest and other <= @level.rank)
    }
  }
}

// The advice is for keeping today's level, with what's left on the day after its last.
spec fn is_drop_for(shown_drop: Drop?, db: State, items: [Item], today: Int) -> Bool {
  last_day = standing.last_day_at_level(db.ladder, items, today) else return shown_drop is none
  shown_drop is some(it)
    and it.last_day.day_number() == last_day
    and it.to.is_for(db.ladder, standing.rank_on(db.ladder, items, last_day + 1))
    and it.to_keep.is_advice_for(
      db,
      standing.rank_on(db.ladder, items, today),
      standing.held_on(items, last_day + 1),
    )
}

spec fn has_known_kinds(folder: Folder, db: State) -> Bool {
  every _, saved in folder.evidence { db.kinds.row(saved.kind_id) is not none }
}

spec fn lists_all_of(listed: [ShownEvidence], db: State, folder: Folder, today: time.Date) -> Bool {
  listed.map(it => it.id) == folder.evidence.keys().reversed()
    and every it in listed { it.is_true_of(db, folder, today) }
}

spec fn ShownEvidence.is_true_of(self, db: State, folder: Folder, today: time.Date) -> Bool {
  folder.evidence.get(@id) is some(saved)
    and (@details is none) == (saved.withdrawal is not none)
    and (if @details is some(details) { details.are_of(db, saved) })
    and @reason == saved.withdrawal?.reason
    and @recorded.is_for(db, saved.recorded)
    and (@withdrawn is none) == (saved.withdrawal is none)
    and (if @withdrawn is some(by) and saved.withdrawal is some(it) { by.is_for(db, it.stamp) })
    and is_status_of(@status, db, folder, @id, today.day_number())
}

pub spec fn Details.are_of(self, db: State, saved: Evidence) -> Bool {
  db.kinds.row(saved.kind_id)?.name == @kind
    and @source == saved.source
    and @expires == saved.expires
}

spec fn lists_take_backs(listed: [ShownTakeBack], db: State, saved: [TakeBack]) -> Bool {
  listed.size == saved.size and every at in 0..saved.size {
    listed[at].by.is_for(db, saved[at].stamp) and listed[at].reason == saved[at].reason
  }
}

spec fn lists_loans(listed: [ShownLoan], folder: Folder, today: time.Date) -> Bool {
  listed.size == folder.loans.size
    and (every barcode, _ in folder.loans { listed.any(it => it.barcode == barcode) })
    and (every it in listed { it.is_true_of(folder, today) })
    and every at in 1..listed.size { listed[at - 1].may_precede(listed[at]) }
}

spec fn ShownLoan.is_true_of(self, folder: Folder, today: time.Date) -> Bool {
  folder.loans.get(@barcode) is some(saved)
    and (@id, @title, @due) == (saved.id, saved.title, saved.due)
    and @renewals_left == saved.renewals_left
    and @is_overdue == (today > saved.due)
}

spec fn ShownLoan.may_precede(self, next: ShownLoan) -> Bool {
  @due.day_number() < next.due.day_number()
    or (@due.day_number() == next.due.day_number() and @barcode <= next.barcode)
}

// Either that many more would just fill the card, or that many fewer would leave room for one.
spec fn is_room_for(shown_room: Room, out: Int, limit: Int) -> Bool {
  match shown_room {
    :may_borrow(more) => more > 0 and out + more == limit
    :must_return(first) => first > 0 and out - first + 1 == limit
  }
}

spec fn Signature.is_for(self, db: State, stamp: Stamp) -> Bool {
  @day == stamp.day and db.card_of(stamp.account_id) is some((_, card)) and card.name == @name
}

spec fn is_status_of(given: Status, db: State, folder: Folder, id: Int, today: Int) -> Bool {
  saved = folder.evidence.get(id) else return false
  if saved.withdrawal is not none { return given is :withdrawn }
  if saved.expires is some(day) and day.day_number() < today { return given is :expired }
  if not db.ladder.asks_for(saved.kind_id) { return given is :not_asked_for }
  is_repeat = any other_id, other in folder.evidence {
    other.withdrawal is none
      and are_one(db, other, saved)
      and (outlasts(other, saved) or (not outlasts(saved, other) and other_id < id))
  }

  given == if is_repeat { Status.repeat } else { :counts }
}

spec fn are_longest_in(longest: Map<Voucher, Int>, db: State, folder: Folder) -> Bool {
  (every voucher, best in longest { is_standing_item(db, folder, best, voucher) })
    and every id, _ in folder.evidence { is_matched(longest, db, folder, id) }
}

spec fn is_standing_item(db: State, folder: Folder, id: Int, voucher: Voucher) -> Bool {
  folder.evidence.get(id) is some(it)
    and it.withdrawal is none
    and item_for(db, it).voucher == voucher
}

// Whether the item is withdrawn, or doesn't beat the one that's listed for its kind and source.
spec fn is_matched(longest: Map<Voucher, Int>, db: State, folder: Folder, id: Int) -> Bool {
  item = folder.evidence.get(id) else return false
  if item.withdrawal is not none { return true }
  longest.get(item_for(db, item).voucher) is some(best)
    and folder.evidence.get(best) is some(rival)
    and (outlasts(rival, item) or (not outlasts(item, rival) and best <= id))
}

spec fn are_one(db: State, a: Evidence, b: Evidence) -> Bool {
  a.kind_id == b.kind_id and counted_under(db, a) == counted_under(db, b)
}

spec fn outlasts(a: Evidence, b: Evidence) -> Bool {
  b.expires is some(sooner)
    and not (a.expires is some(day) and day.day_number() <= sooner.day_number())
}

// ## What a report must never do

pub proof fn a_drop_is_never_in_the_past_or_to_a_better_card(
  card: CardReport,
  db: State,
  folder: Folder,
  today: time.Date,
) {
  require card.is_true_of(db, folder, today)
  claim if card.drop is some(it) {
    it.last_day >= today and it.to.limit < card.level.limit and it.to_keep.level == card.level
  }

  if card.drop is some(it) {
    standing.a_card_never_rises_by_itself(
      db.ladder,
      items_in(db, folder),
      today.day_number(),
      it.last_day.day_number() + 1,
    )
  }
}

pub proof fn one_source_is_never_shown_as_counting_twice(
  card: CardReport,
  db: State,
  folder: Folder,
  today: time.Date,
) {
  require card.is_true_of(db, folder, today)
  claim every a in card.evidence.filter(it => it.status is :counts) {
    every b in card.evidence.filter(it => it.status is :counts) {
      a.id == b.id or not are_one(db, folder.evidence[a.id], folder.evidence[b.id])
    }
  }
}

pub proof fn nobody_is_told_to_bring_nothing(
  card: CardReport,
  db: State,
  folder: Folder,
  today: time.Date,
) {
  require card.is_true_of(db, folder, today)
  claim if card.next is some(it) { it.fewest > 0 }
  claim if card.shortcut is some(it) { it.fewest > 0 }
  claim if card.drop is some(it) { it.to_keep.fewest > 0 }

  items = items_in(db, folder)
  if card.next is some(it) {
    a_higher_level_takes_something(it, db, items, today.day_number())
  }

  if card.shortcut is some(it) {
    a_higher_level_takes_something(it, db, items, today.day_number())
  }

  if card.drop is some(it) {
    standing.a_card_never_rises_by_itself(
      db.ladder,
      items,
      today.day_number(),
      it.last_day.day_number() + 1,
    )
    a_higher_level_takes_something(it.to_keep, db, items, it.last_day.day_number() + 1)
  }
}

proof fn a_higher_level_takes_something(advice: Goal, db: State, items: [Item], day: Int) {
  require advice.is_advice_for(db, advice.level.rank, standing.held_on(items, day))
  require advice.level.rank > standing.rank_on(db.ladder, items, day)
  claim advice.fewest > 0

  held = standing.held_on(items, day)
  level = db.ladder.levels[advice.level.rank]
  prove level.fewest_missing(held).has(level.fewest_missing(held)[0])
}

pub proof fn nobody_is_told_to_bring_what_the_desk_refuses(
  advice: Goal,
  db: State,
  rank: Int,
  held: [Text],
) {
  require db.is_valid() and advice.is_advice_for(db, rank, held)
  claim every choice in advice.choices {
    every name in choice { is_name_of_accepted_kind(db, name) }
  }

  wanted = db.ladder.levels[rank].fewest_missing(held)
  prove every at in 0..wanted.size {
    every i in 0..wanted[at].size { is_name_of_accepted_kind(db, advice.choices[at][i]) }
  } by {
    only_what_is_asked_for_is_missing(db.ladder.levels[rank], held, wanted[at], wanted[at][i])
  }
}

spec fn is_name_of_accepted_kind(db: State, name: Text) -> Bool {
  any id: Text {
    db.kinds.row(id) is some(kind) and kind.name == name and not kind.is_retired
  }
}

// ## From saved evidence to items

spec fn stands_for(db: State, evidence: Evidence, item: Item) -> Bool {
  item.voucher.kind == evidence.kind_id
    and item.voucher.source == counted_under(db, evidence)
    and item.last_day == evidence.expires?.day_number()
}

spec fn counted_under(db: State, evidence: Evidence) -> Text {
  db.merged_sources.row(evidence.source_key) else evidence.source_key
}

fn rank_of(db: State, folder: Folder, day: Int) -> Int {
  standing.rank_on(db.ladder, items_in(db, folder), day)
}

// Whether `larger` has all of the evidence in `folder`, under the same ids.
spec fn is_within(folder: Folder, larger: Folder) -> Bool {
  every id, evidence in folder.evidence { larger.evidence.get(id) == evidence }
}

pub proof fn recording_evidence_never_lowers_a_card(
  db: State,
  folder: Folder,
  larger: Folder,
  day: Int,
) {
  require is_within(folder, larger)
  claim rank_of(db, larger, day) >= rank_of(db, folder, day)

  standing.adding_evidence_never_lowers_a_card(
    db.ladder,
    items_in(db, folder),
    items_in(db, larger),
    day,
  )
}

pub proof fn borrowing_never_changes_a_level(
  card: CardReport,
  db: State,
  folder: Folder,
  later_card: CardReport,
  later_db: State,
  later_folder: Folder,
  today: time.Date,
) {
  require card.is_true_of(db, folder, today)
    and later_card.is_true_of(later_db, later_folder, today)
  require identical(later_db, State { ..db, loans: later_db.loans })
  require is_within(folder, later_folder) and is_within(later_folder, folder)
  claim later_card.level == card.level

  (items, later_items) = (items_in(db, folder), items_in(later_db, later_folder))
  standing.adding_evidence_never_lowers_a_card(db.ladder, items, later_items, today.day_number())
  standing.adding_evidence_never_lowers_a_card(db.ladder, later_items, items, today.day_number())
}

// The card is just what it would be if that evidence had never been brought.
pub proof fn withdrawn_evidence_counts_for_nothing(
  db: State,
  folder: Folder,
  larger: Folder,
  day: Int,
) {
  require is_within(folder, larger)
  require every id, added in larger.evidence {
    folder.evidence.has(id) or added.withdrawal is not none
  }

  claim rank_of(db, larger, day) == rank_of(db, folder, day)

  standing.a_second_item_from_one_source_adds_nothing(
    db.ladder,
    items_in(db, folder),
    items_in(db, larger),
    day,
  )
}

// One source is one key, or two keys that have been merged.
pub proof fn two_letters_from_one_source_count_as_one(
  db: State,
  folder: Folder,
  larger: Folder,
  first_id: Int,
  today: time.Date,
) {
  require is_within(folder, larger)
  require folder.evidence.has(first_id)

  spec first = folder.evidence[first_id]

  require first.withdrawal is none and not (first.expires is some(day) and day < today)
  require every id, added in larger.evidence {
    folder.evidence.has(id) or are_one(db, added, first)
  }

  claim rank_of(db, larger, today.day_number()) == rank_of(db, folder, today.day_number())

  if first.expires is some(day) { time.epoch_day_is_monotonic(day, today) }
  standing.a_second_item_from_one_source_adds_nothing(
    db.ladder,
    items_in(db, folder),
    items_in(db, larger),
    today.day_number(),
  )
}
