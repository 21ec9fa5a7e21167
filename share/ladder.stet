// The card levels, and which of them some evidence earns. Here evidence is just a list of the ids
// of its kinds, so two letters are ["letter", "letter"]. src/standing.stet decides what counts.

// A form shows the message that follows each `where`.
pub type LevelName = Text
  where not it.is_blank() and it.char_count() <= 40, "Enter a name of up to 40 characters."

pub type Limit = Int where 1 <= it <= 999, "Choose a limit from 1 to 999."

pub type Wanted = List<Text>
  where 1 <= it.size <= 20, "A combination needs from 1 to 20 items of evidence."

// One way to earn a level, which takes all of its `kinds`.
pub data Combination { key id: Int, kinds: Wanted }

pub data Level { key id: Text, name: LevelName, limit: Limit, combinations: List<Combination> }

// The levels from the lowest up. A level's position is its rank, so the basic card's is 0.
pub data Ladder { levels: List<Level> } where is_ladder(levels)

// The basic card asks for nothing, every other level can be earned, and a higher one lends more.
pub fn is_ladder(levels: [Level]) -> Bool {
  claim if result {
    every high in 0..levels.size {
      every low in 0..high { levels[low].limit < levels[high].limit }
    }
  }

  if levels.is_empty() or not levels[0].combinations.is_empty() { return false }
  for rank in 1..levels.size {
    if levels[rank].combinations.is_empty() { return false }
    if levels[rank].limit <= levels[rank - 1].limit { return false }
  }

  true
}

pub const basic_id = "basic"

pub fn only_basic() -> Ladder {
  Ladder { levels: [Level { id: basic_id, name: "Basic", limit: 2, combinations: [] }] }
}

pub fn how_many(kinds: [Text], kind: Str) -> Int { kinds.count(it => it == kind) }

pub fn Combination.is_met_by(self, held: [Text]) -> Bool {
  claim result == every kind: Text { how_many(held, kind) >= how_many(@kinds, kind) }

  @kinds.all(kind => how_many(held, kind) >= how_many(@kinds, kind))
}

pub fn Level.is_earned_by(self, held: [Text]) -> Bool {
  claim result == any combination in @combinations { combination.is_met_by(held) }

  @combinations.any(combination => combination.is_met_by(held))
}

// Returns the best level that the evidence earns, whether or not it earns those below.
pub fn Ladder.rank_for(self, held: [Text]) -> Int {
  // Everyone has a card, even with no evidence.
  claim 0 <= result < @levels.size

  claim result == 0 or @levels[result].is_earned_by(held)
  claim every higher in result + 1..@levels.size { not @levels[higher].is_earned_by(held) }

  @levels.find_last_where(level => level.is_earned_by(held)) else 0
}
