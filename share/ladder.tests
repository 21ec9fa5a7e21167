pub fn level(name: Str, limit: Limit, ways: [List<Text>]) -> Level {
  var combinations = List<Combination>()
  for id, kinds in ways { combinations.push(Combination { id, kinds }) }
  Level { id: name, name, limit, combinations }
}

// Basic, then Community, then Full.
pub fn sample_ladder() -> Ladder {
  Ladder {
    levels: [
      level("Basic", 2, []),
      level("Community", 5, [["letter", "letter"], ["letter", "school"]]),
      level("Full", 10, [["id", "bill"], ["letter", "letter", "letter", "school"]]),
    ],
  }
}

test "a level takes all of one of its combinations" {
  ladder = sample_ladder()
  expect ladder.rank_for([]) == 0
  expect ladder.rank_for(["letter", "id"]) == 0
  expect ladder.rank_for(["letter", "letter"]) == 1
  expect ladder.rank_for(["school", "letter", "letter"]) == 1
  expect ladder.rank_for(["letter", "school", "letter", "letter"]) == 2
}

test "a level can be earned without those below it" {
  expect sample_ladder().rank_for(["bill", "id"]) == 2
}

test "a ladder starts with a card that asks for nothing, and each level lends more" {
  (basic, community) = (level("Basic", 2, []), level("Community", 5, [["letter"]]))
  expect is_ladder([basic]) and is_ladder([basic, community])
  expect not is_ladder([])
  expect not is_ladder([community])
  expect not is_ladder([basic, level("Unreachable", 5, [])])
  expect not is_ladder([basic, community, level("Stingy", each(4, 5), [["id"]])])
}

test "what's missing is the shortest way, given what's held" {
  [_, community, full] = sample_ladder().levels else never
  expect full.fewest_missing([]) == [["id", "bill"]]
  expect full.fewest_missing(["letter", "letter", "school"]) == [["letter"]]
  expect community.fewest_missing(["school"]) == [["letter"]]
}

test "choices that tie are each offered once" {
  community = copy sample_ladder().levels[1]
  expect community.fewest_missing(["letter"]) == [["letter"], ["school"]]
  twice = level("Twice", 5, [["letter", "id"], ["letter", "school"]])
  expect twice.fewest_missing(["id", "school"]) == [["letter"]]
}
