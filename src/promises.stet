// What members are promised about their cards. Each is proved for every ladder, all evidence and
// every day, and none of this runs.
part of standing

// Whatever is added, and in whatever order the items then come.
pub proof fn adding_evidence_never_lowers_a_card(
  ladder: Ladder,
  items: [Item],
  more_items: [Item],
  day: Int,
) {
  require every item in items { more_items.has(item) }
  claim rank_on(ladder, more_items, day) >= rank_on(ladder, items, day)
  claim ladder.levels[rank_on(ladder, more_items, day)].limit
    >= ladder.levels[rank_on(ladder, items, day)].limit

  rank_follows_vouchers(ladder, items, day, more_items, day)
}

pub proof fn adding_evidence_never_brings_a_drop_forward(
  ladder: Ladder,
  items: [Item],
  more_items: [Item],
  today: Int,
) {
  require every item in items { more_items.has(item) }
  require rank_on(ladder, more_items, today) == rank_on(ladder, items, today)
  claim if last_day_at_level(ladder, more_items, today) is some(now_last) {
    last_day_at_level(ladder, items, today) is some(was_last) and was_last <= now_last
  }

  if last_day_at_level(ladder, more_items, today) is some(last_day) {
    adding_evidence_never_lowers_a_card(ladder, items, more_items, last_day + 1)
    a_card_never_rises_by_itself(ladder, more_items, today, last_day + 1)
  }
}

pub proof fn a_second_item_from_one_source_adds_nothing(
  ladder: Ladder,
  items: [Item],
  more_items: [Item],
  day: Int,
) {
  require every item in items { more_items.has(item) }
  require every added in more_items {
    items.has(added)
      or any item in items { item.is_valid_on(day) and item.voucher == added.voucher }
  }

  claim rank_on(ladder, more_items, day) == rank_on(ladder, items, day)

  rank_follows_vouchers(ladder, items, day, more_items, day)
  rank_follows_vouchers(ladder, more_items, day, items, day)
}

pub proof fn a_card_never_rises_by_itself(ladder: Ladder, items: [Item], day: Int, later: Int) {
  require day <= later
  claim rank_on(ladder, items, later) <= rank_on(ladder, items, day)

  rank_follows_vouchers(ladder, items, later, items, day)
}

// Whoever brings what they were told to gets that level, or a higher one.
pub proof fn the_advice_is_enough(
  ladder: Ladder,
  rank: Int,
  items: [Item],
  extra: [Item],
  all_items: [Item],
  day: Int,
) {
  require 0 <= rank < ladder.levels.size
  require all_items == items + extra
  require ladder.levels[rank].fewest_missing(held_on(items, day))
    .any(choice => choice == extra.map(item => item.voucher.kind))

  // Each extra item is valid, and is from a source that doesn't count for its kind yet.
  require extra.all_distinct(item => item.voucher)
  require every item in extra {
    item.is_valid_on(day) and not vouchers_on(items, day).has(item.voucher)
  }

  claim rank_on(ladder, all_items, day) >= rank

  spec both = vouchers_on(items, day) + extra.map(item => item.voucher)
  prove every kind: Text {
    how_many(held_on(items, day), kind) + extra.count(item => item.voucher.kind == kind)
      <= how_many(held_on(all_items, day), kind)
  } by {
    pigeonhole(
      both.filter(it => it.kind == kind),
      it => it,
      vouchers_on(all_items, day).filter(it => it.kind == kind),
    )
  }
}

pub proof fn nothing_fewer_than_the_advice_would_do(
  level: Level,
  items: [Item],
  extra: [Item],
  all_items: [Item],
  day: Int,
) {
  require all_items == items + extra
  require level.is_earned_by(held_on(all_items, day))
  claim every choice in level.fewest_missing(held_on(items, day)) { choice.size <= extra.size }

  spec both = vouchers_on(items, day) + extra.map(item => item.voucher)
  prove every kind: Text {
    how_many(held_on(all_items, day), kind)
      <= how_many(held_on(items, day), kind) + extra.count(item => item.voucher.kind == kind)
  } by {
    pigeonhole(
      vouchers_on(all_items, day).filter(it => it.kind == kind),
      it => it,
      both.filter(it => it.kind == kind),
    )
  }

  nothing_fewer_earns(
    level,
    held_on(items, day),
    extra.map(item => item.voucher.kind),
    held_on(all_items, day),
  )
}

// ## Lemmas

proof fn a_drop_follows_an_expiry(ladder: Ladder, items: [Item], today: Int, day: Int) {
  require today <= day
  claim if rank_on(ladder, items, day) < rank_on(ladder, items, today) {
    any item in items {
      item.last_day is some(last_day)
        and today <= last_day < day
        and rank_on(ladder, items, last_day + 1) < rank_on(ladder, items, today)
    }
  }

  decreases day - today

  if day > today {
    a_drop_follows_an_expiry(ladder, items, today, day - 1)
    if not items.any(item => item.last_day == day - 1) {
      rank_follows_vouchers(ladder, items, day - 1, items, day)
    }
  }
}

// If every voucher that's valid on one side is valid on the other, that side ranks at least as
// high.
proof fn rank_follows_vouchers(
  ladder: Ladder,
  less: [Item],
  less_day: Int,
  more: [Item],
  more_day: Int,
) {
  require every item in less {
    if item.is_valid_on(less_day) {
      any other in more {
        other.is_valid_on(more_day) and other.voucher == item.voucher
      }
    }
  }

  claim rank_on(ladder, less, less_day) <= rank_on(ladder, more, more_day)

  prove every kind: Text {
    how_many(held_on(less, less_day), kind) <= how_many(held_on(more, more_day), kind)
  } by {
    pigeonhole(
      vouchers_on(less, less_day).filter(it => it.kind == kind),
      it => it,
      vouchers_on(more, more_day).filter(it => it.kind == kind),
    )
  }
}
