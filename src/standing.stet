// Works out where one person's evidence puts them on the ladder, on any day.
import time { DayNumber }
import ../share/ladder { Ladder, how_many }

// A kind of evidence, and who gave it. Items that have both in common count as one.
pub data Voucher { kind: Text, source: Text }

// `last_day` is none for an item that never expires.
pub data Item { voucher: Voucher, last_day: DayNumber? }

pub fn Item.is_valid_on(self, day: Int) -> Bool {
  claim result == not (@last_day is some(last_day) and last_day < day)

  day <= (@last_day else return true)
}

fn vouchers_on(items: [Item], day: Int) -> List<Voucher> {
  claim result.all_distinct(voucher => voucher)
  claim every voucher: Voucher {
    result.has(voucher) == any item in items { item.is_valid_on(day) and item.voucher == voucher }
  }

  var vouchers = List<Voucher>()
  for item in items {
    if item.is_valid_on(day) and not vouchers.has(item.voucher) { vouchers.push(item.voucher) }
  }

  vouchers
}

// Returns the kinds that count on a day, with one for each different source.
pub fn held_on(items: [Item], day: Int) -> List<Text> {
  claim every kind: Text {
    how_many(result, kind) == vouchers_on(items, day).count(voucher => voucher.kind == kind)
  }

  vouchers_on(items, day).map(voucher => voucher.kind)
}

pub fn rank_on(ladder: Ladder, items: [Item], day: Int) -> Int {
  ladder.rank_for(held_on(items, day))
}

// ## What members are promised

// Whatever is added, and in whatever order the items then come.
pub proof fn adding_evidence_never_lowers_a_card(
  ladder: Ladder,
  items: [Item],
  more_items: [Item],
  day: Int,
) {
  require every item in items { more_items.has(item) }
  claim rank_on(ladder, more_items, day) >= rank_on(ladder, items, day)
  claim ladder.levels[rank_on(ladder, more_items, day)].limit
    >= ladder.levels[rank_on(ladder, items, day)].limit

  rank_follows_vouchers(ladder, items, day, more_items, day)
}

pub proof fn a_second_item_from_one_source_adds_nothing(
  ladder: Ladder,
  items: [Item],
  more_items: [Item],
  day: Int,
) {
  require every item in items { more_items.has(item) }
  require every added in more_items {
    items.has(added)
      or any item in items { item.is_valid_on(day) and item.voucher == added.voucher }
  }

  claim rank_on(ladder, more_items, day) == rank_on(ladder, items, day)

  rank_follows_vouchers(ladder, items, day, more_items, day)
  rank_follows_vouchers(ladder, more_items, day, items, day)
}

// If every voucher that's valid on one side is valid on the other, that side ranks at least as
// high.
proof fn rank_follows_vouchers(
  ladder: Ladder,
  less: [Item],
  less_day: Int,
  more: [Item],
  more_day: Int,
) {
  require every item in less {
    if item.is_valid_on(less_day) {
      any other in more {
        other.is_valid_on(more_day) and other.voucher == item.voucher
      }
    }
  }

  claim rank_on(ladder, less, less_day) <= rank_on(ladder, more, more_day)

  prove every kind: Text {
    how_many(held_on(less, less_day), kind) <= how_many(held_on(more, more_day), kind)
  } by {
    pigeonhole(
      vouchers_on(less, less_day).filter(it => it.kind == kind),
      it => it,
      vouchers_on(more, more_day).filter(it => it.kind == kind),
    )
  }
}
