import ../share/ladder { sample_ladder }

fn item(kind: Str, source: Str, last_day: DayNumber? = none) -> Item {
  Item { voucher: Voucher { kind, source }, last_day }
}

test "two letters count as two only if they're from different sources" {
  church = item("letter", "church")
  expect rank_on(sample_ladder(), [church, item("letter", "church", last_day: 50)], 0) == 0
  expect rank_on(sample_ladder(), [church, item("letter", "clinic")], 0) == 1
}

test "one source can give two kinds of evidence" {
  expect rank_on(sample_ladder(), [item("letter", "school"), item("school", "school")], 0) == 1
}

test "an item counts through its last day, and an expired one doesn't hide its renewal" {
  items = [item("letter", "church", last_day: 10), item("letter", "church", last_day: 20)]
  expect held_on(items, each(10, 11, 20)) == ["letter"]
  expect held_on(items, 21).is_empty()
}

test "a card drops when its last combination breaks, and not at the first expiry" {
  items = [
    item("letter", "church", last_day: 30),
    item("letter", "clinic", last_day: 10),
    item("school", "school", last_day: 20),
  ]

  expect last_day_at_level(sample_ladder(), items, each(0, 11, 20)) == 20
  expect last_day_at_level(sample_ladder(), items, 21) is none
}

test "a card never drops if it's basic, or if its evidence doesn't expire" {
  expect last_day_at_level(sample_ladder(), [], 0) is none
  lasting = [item("id", "state"), item("bill", "city"), item("letter", "church", last_day: 5)]
  expect last_day_at_level(sample_ladder(), lasting, 0) is none
}

test "an item can last until the calendar's last day" {
  items = [item("id", "state", last_day: 2_932_896), item("bill", "city")]
  expect last_day_at_level(sample_ladder(), items, 0) == 2_932_896
}

type Paper = letter | school | id | bill
type Small = Int where 0 <= it <= 3

// The sample ladder, written out by hand.
fn plain_rank(papers: [(Paper, Small, Small)], day: Int) -> Int {
  var letters = Set<Int>(), others = Set<Paper>()
  for (paper, source, last_day) in papers {
    if last_day < day { continue }
    if paper is :letter { letters.add(source) } else { others.add(paper) }
  }

  if others.has(:id) and others.has(:bill) { return 2 }
  if letters.size >= 3 and others.has(:school) { return 2 }
  if letters.size >= 2 or (letters.size == 1 and others.has(:school)) { 1 } else { 0 }
}

test "the level and its last day match a plain model" (papers: List<(Paper, Small, Small)>) {
  items = papers.map(((paper, source, last_day)) => item(paper.name, "{source}", last_day))
  for today in 0..=4 {
    expect rank_on(sample_ladder(), items, today) == plain_rank(papers, today)
  }

  last_day = [0, 1, 2, 3].first_where(day => plain_rank(papers, day + 1) < plain_rank(papers, 0))
  expect last_day_at_level(sample_ladder(), items, 0) == last_day.map(day => DayNumber(day))
}
