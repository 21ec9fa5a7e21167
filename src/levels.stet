// The card levels. Anyone may read them, and the head librarian defines them.
import calls { Edit, Seen }
import server/backend { Staff, Tx }
import ../share/ladder { Combination, Ladder, Level, LevelName, Limit, basic_id, is_ladder }
import ./access
import ./kinds { ListedKind }
import ./names
import ./state { State }
import ./suggestion

// The levels, and the kinds of evidence that their ids stand for.
pub data Scheme { ladder: Ladder, kinds: List<ListedKind> }

export query scheme(db: State) -> Scheme by anyone {
  Scheme { ladder: db.ladder, kinds: kinds.listed(db) }
}

export mutation start_from_suggestion(staff: Staff, edit db: State) {
  access.check_head_librarian(staff)
  if db.kinds.size() > 0 {
    fail calls.invalid("The library already has evidence of its own.")
  }

  for paper in suggestion.Paper.all { db.kinds.insert(paper.name, paper.kind()) }
  for level in suggestion.levels() { replace_ladder(edit db, with_level(db.ladder, level)) }
}

pub data LevelDetails { name: LevelName, limit: Limit, combinations: List<Combination> }

fn LevelDetails.new(level: Level) -> LevelDetails {
  LevelDetails { name: level.name, limit: level.limit, combinations: level.combinations }
}

// Each combination's kinds are sorted, so that two that ask for the same things are equal.
pub fn LevelDetails.to_level(self, id: Str) -> Level {
  combinations = @combinations.map(it => Combination { id: it.id, kinds: it.kinds.sorted() })
  Level { id, name: @name, limit: @limit, combinations }
}

export query details(staff: Staff, db: State, id: Text) -> LevelDetails {
  access.check_head_librarian(staff)
  LevelDetails(find(db.ladder, id))
}

export mutation add(staff: Staff, edit db: State, edit tx: Tx, level: LevelDetails) {
  access.check_head_librarian(staff)
  replace_ladder(edit db, with_level(db.ladder, level.to_level(tx.new_id())))
}

export mutation update(
  staff: Staff,
  edit db: State,
  id: Text,
  change: Edit<LevelDetails>,
) -> LevelDetails {
  access.check_head_librarian(staff)
  level = change.over(LevelDetails(find(db.ladder, id))).to_level(id)
  replace_ladder(edit db, with_level(db.ladder, level))
  LevelDetails(level)
}

export mutation remove(staff: Staff, edit db: State, id: Text, seen: Seen<LevelDetails>) {
  access.check_head_librarian(staff)
  seen.check_unchanged(LevelDetails(find(db.ladder, id)))
  replace_ladder(edit db, without_level(db.ladder, id))
}

fn find(ladder: Ladder, id: Str) -> Level {
  ladder.levels.first_where(level => level.id == id)
    else fail calls.not_found("That level has been removed.")
}

// Adds or replaces a level. Its limit decides where it goes.
pub fn with_level(ladder: Ladder, level: Level) -> Ladder {
  var levels = ladder.levels.filter(other => other.id != level.id)
  check_combinations(level)
  keeps_name = ladder.levels.any(it => it.id == level.id and it.name == level.name)
  for other in levels { check_differs(level, other, keeps_name) }
  levels.push(level)
  levels.sort_by(it => it.limit)
  if not is_ladder(levels) {
    fail calls.invalid("The basic card has to have the lowest limit.", field: "limit")
  }

  Ladder { levels }
}

pub fn without_level(ladder: Ladder, id: Str) -> Ladder {
  if id == basic_id {
    fail calls.invalid("Everyone gets the basic card, so it can't be removed.")
  }

  Ladder { levels: ladder.levels.filter(level => level.id != id) }
}

fn check_combinations(level: Level) {
  if level.id == basic_id and not level.combinations.is_empty() {
    fail calls.invalid("Everyone gets the basic card, so it can't ask for evidence.")
  }

  if level.id != basic_id and level.combinations.is_empty() {
    fail calls.invalid("Add at least one combination, or nobody could earn this level.")
  }

  if Set.of(level.combinations.map(it => it.id)).size < level.combinations.size {
    fail calls.invalid("Each combination needs an id of its own.")
  }
}

// A name that's already saved may be shared, and doesn't stand in the way of another change.
fn check_differs(level: Level, other: Level, keeps_name: Bool) {
  if not keeps_name and names.are_same(other.name, level.name) {
    fail calls.invalid("There's already a level with that name.", field: "name")
  }

  if other.limit == level.limit {
    fail calls.invalid("The {other.name} card already has that limit.", field: "limit")
  }
}

fn replace_ladder(edit db: State, take ladder: Ladder) {
  if not db.accepts_all_for(ladder) {
    fail calls.invalid("That asks for a kind of evidence that the desk no longer accepts.")
  }

  db.ladder = ladder
}
