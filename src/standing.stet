// Works out where one person's evidence puts them on the ladder, on any day.
part promises

import time { DayNumber }
import ../share/ladder { Ladder, how_many, Level, nothing_fewer_earns }

// A kind of evidence, and who gave it. Items that have both in common count as one.
pub data Voucher { kind: Text, source: Text }

// `last_day` is none for an item that never expires.
pub data Item { voucher: Voucher, last_day: DayNumber? }

pub fn Item.is_valid_on(self, day: Int) -> Bool {
  claim result == not (@last_day is some(last_day) and last_day < day)

  day <= (@last_day else return true)
}

fn vouchers_on(items: [Item], day: Int) -> List<Voucher> {
  claim result.all_distinct(voucher => voucher)
  claim every voucher: Voucher {
    result.has(voucher) == any item in items { item.is_valid_on(day) and item.voucher == voucher }
  }

  var vouchers = List<Voucher>()
  for item in items {
    if item.is_valid_on(day) and not vouchers.has(item.voucher) { vouchers.push(item.voucher) }
  }

  vouchers
}

// Returns the kinds that count on a day, with one for each different source.
pub fn held_on(items: [Item], day: Int) -> List<Text> {
  claim every kind: Text {
    how_many(result, kind) == vouchers_on(items, day).count(voucher => voucher.kind == kind)
  }

  vouchers_on(items, day).map(voucher => voucher.kind)
}

pub fn rank_on(ladder: Ladder, items: [Item], day: Int) -> Int {
  claim 0 <= result < ladder.levels.size
  claim result == 0 or ladder.levels[result].is_earned_by(held_on(items, day))
  claim every higher in result + 1..ladder.levels.size {
    not ladder.levels[higher].is_earned_by(held_on(items, day))
  }

  ladder.rank_for(held_on(items, day))
}

// Returns the last day on which the card keeps today's level if nothing new is brought, or none if
// it never drops. An item that expires only matters if nothing else can take its place.
pub fn last_day_at_level(ladder: Ladder, items: [Item], today: Int) -> DayNumber? {
  claim if result is some(last_day) { last_day >= today }
  claim every day: Int {
    if day >= today {
      (rank_on(ladder, items, day) == rank_on(ladder, items, today))
        == not (result is some(last_day) and last_day < day)
    }
  }

  // A card never rises by itself, so a binary search finds the first expiry that lowers it.
  rank = rank_on(ladder, items, today)
  days = items.filter_map(item => item.last_day).filter(day => day >= today).sorted()
  outlived = days.partition_point(day => rank_on(ladder, items, day + 1) >= rank)
  earliest = days.get(outlived)

  prove every at in 0..outlived { rank_on(ladder, items, days[at] + 1) >= rank } by {
    a_card_never_rises_by_itself(ladder, items, days[at] + 1, days[outlived - 1] + 1)
  }

  prove every item in items {
    if item.last_day is some(day) and day >= today { days.has(day) }
  }

  prove every day: Int {
    if day >= today {
      (rank_on(ladder, items, day) == rank) == not (earliest is some(first) and first < day)
    }
  } by {
    if day >= today {
      a_drop_follows_an_expiry(ladder, items, today, day)
      a_card_never_rises_by_itself(ladder, items, today, day)
      if earliest is some(first) and first < day {
        a_card_never_rises_by_itself(ladder, items, first + 1, day)
      }
    }
  }

  earliest
}
