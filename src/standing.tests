import ../share/ladder { sample_ladder }

fn item(kind: Str, source: Str, last_day: DayNumber? = none) -> Item {
  Item { voucher: Voucher { kind, source }, last_day }
}

test "two letters count as two only if they're from different sources" {
  church = item("letter", "church")
  expect rank_on(sample_ladder(), [church, item("letter", "church", last_day: 50)], 0) == 0
  expect rank_on(sample_ladder(), [church, item("letter", "clinic")], 0) == 1
}

test "one source can give two kinds of evidence" {
  expect rank_on(sample_ladder(), [item("letter", "school"), item("school", "school")], 0) == 1
}

test "an item counts through its last day, and an expired one doesn't hide its renewal" {
  items = [item("letter", "church", last_day: 10), item("letter", "church", last_day: 20)]
  expect held_on(items, each(10, 11, 20)) == ["letter"]
  expect held_on(items, 21).is_empty()
}
