// The card levels, and which of them some evidence earns. Here evidence is just a list of the ids
// of its kinds, so two letters are ["letter", "letter"]. src/standing.stet decides what counts.
import json { Json }

// A form shows the message that follows each `where`.
pub type LevelName = Text
  where not it.is_blank() and it.char_count() <= 40, "Enter a name of up to 40 characters."

pub type Limit = Int where 1 <= it <= 999, "Choose a limit from 1 to 999."

pub type Wanted = List<Text>
  where 1 <= it.size <= 20, "A combination needs from 1 to 20 items of evidence."

// One way to earn a level, which takes all of its `kinds`.
pub data Combination { key id: Int, kinds: Wanted }

pub data Level { key id: Text, name: LevelName, limit: Limit, combinations: List<Combination> }

// The levels from the lowest up. A level's position is its rank, so the basic card's is 0.
pub data Ladder { levels: List<Level> } where is_ladder(levels)

// All of it is public, so it's sent as it's saved.
pub Ladder is Json

// The basic card asks for nothing, every other level can be earned, and a higher one lends more.
pub fn is_ladder(levels: [Level]) -> Bool {
  claim if result {
    every high in 0..levels.size {
      every low in 0..high { levels[low].limit < levels[high].limit }
    }
  }

  if levels.is_empty() or not levels[0].combinations.is_empty() { return false }
  for rank in 1..levels.size {
    if levels[rank].combinations.is_empty() { return false }
    if levels[rank].limit <= levels[rank - 1].limit { return false }
  }

  true
}

pub const basic_id = "basic"

pub fn only_basic() -> Ladder {
  Ladder { levels: [Level { id: basic_id, name: "Basic", limit: 2, combinations: [] }] }
}

// The kinds that its combinations ask for, with repeats.
pub fn Level.kinds(self) -> List<Text> {
  claim every kind: Text {
    result.has(kind) == @combinations.any(it => it.kinds.has(kind))
  }

  @combinations.flat_map(combination => combination.kinds)
}

pub fn Ladder.asks_for(self, kind: Str) -> Bool {
  claim result == any level in @levels { level.kinds().has(kind) }

  @levels.any(level => level.kinds().has(kind))
}

pub fn how_many(kinds: [Text], kind: Str) -> Int { kinds.count(it => it == kind) }

pub fn Combination.is_met_by(self, held: [Text]) -> Bool {
  claim result == every kind: Text { how_many(held, kind) >= how_many(@kinds, kind) }

  @kinds.all(kind => how_many(held, kind) >= how_many(@kinds, kind))
}

pub fn Level.is_earned_by(self, held: [Text]) -> Bool {
  claim result == any combination in @combinations { combination.is_met_by(held) }

  @combinations.any(combination => combination.is_met_by(held))
}

// Returns the best level that the evidence earns, whether or not it earns those below.
pub fn Ladder.rank_for(self, held: [Text]) -> Int {
  // Everyone has a card, even with no evidence.
  claim 0 <= result < @levels.size

  claim result == 0 or @levels[result].is_earned_by(held)
  claim every higher in result + 1..@levels.size { not @levels[higher].is_earned_by(held) }

  @levels.find_last_where(level => level.is_earned_by(held)) else 0
}

// ## What's still to bring

pub fn Combination.missing_from(self, held: [Text]) -> List<Text> {
  claim every kind: Text {
    how_many(result, kind) == max(0, how_many(@kinds, kind) - how_many(held, kind))
  }

  var missing = List<Text>()
  for at, wanted in @kinds {
    // What's held covers the first of each kind, and the rest are missing.
    invariant every kind: Text {
      how_many(missing, kind) == max(0, how_many(@kinds[..at], kind) - how_many(held, kind))
    }

    if how_many(@kinds[..at], wanted) >= how_many(held, wanted) { missing.push(wanted) }
  }

  missing
}

// Returns the fewest extra items that would earn this level. If several choices tie, it has each.
pub fn Level.fewest_missing(self, held: [Text]) -> List<List<Text>> {
  claim every choice: List<Text> {
    result.has(choice)
      == (@combinations.any(combination => combination.missing_from(held) == choice)
        and @combinations.all(combination => choice.size <= combination.missing_from(held).size))
  }

  claim result.is_empty() == @combinations.is_empty()

  gaps = @combinations.map(combination => combination.missing_from(held))
  shortest = gaps.min_by(gap => gap.size) else return []
  without_repeats(gaps.filter(gap => gap.size == shortest.size))
}

pub fn without_repeats<T: Key + Copy + Owned>(values: [T]) -> List<T> {
  claim result.all_distinct(value => value)
  claim every value: T { result.has(value) == values.has(value) }

  var kept = List<T>()
  for value in values {
    if not kept.has(value) { kept.push(value) }
  }

  kept
}

// `after` is what someone holds once they've brought `extra`.
pub proof fn nothing_fewer_earns(level: Level, held: [Text], extra: [Text], after: [Text]) {
  require level.is_earned_by(after)
  require every kind: Text {
    how_many(after, kind) <= how_many(held, kind) + how_many(extra, kind)
  }

  claim every choice in level.fewest_missing(held) { choice.size <= extra.size }

  prove every combination in level.combinations {
    if combination.is_met_by(after) { combination.missing_from(held).size <= extra.size }
  } by {
    if combination.is_met_by(after) {
      fewer_of_each_is_fewer(combination.missing_from(held), extra)
    }
  }
}

pub proof fn only_what_is_asked_for_is_missing(
  level: Level,
  held: [Text],
  choice: List<Text>,
  kind: Text,
) {
  require level.fewest_missing(held).has(choice) and choice.has(kind)
  claim any combination in level.combinations { combination.kinds.has(kind) }

  prove how_many(choice, kind) > 0
}

proof fn fewer_of_each_is_fewer(few: [Text], many: [Text]) {
  require every kind: Text { how_many(few, kind) <= how_many(many, kind) }
  claim few.size <= many.size
  decreases few.size

  if few.size > 0 {
    prove 0 < how_many(few, few[0]) <= how_many(many, few[0])
    at = many.find(few[0]) else never
    fewer_of_each_is_fewer(few[1..], many[..at] + many[at + 1..])
  }
}
