// The card levels. Anyone may read them, and the head librarian defines them.
import calls
import server/backend { Staff }
import ../share/ladder { Ladder }
import ./access
import ./kinds { ListedKind }
import ./state { State }
import ./suggestion

// The levels, and the kinds of evidence that their ids stand for.
pub data Scheme { ladder: Ladder, kinds: List<ListedKind> }

export query scheme(db: State) -> Scheme by anyone {
  Scheme { ladder: db.ladder, kinds: kinds.listed(db) }
}

export mutation start_from_suggestion(staff: Staff, edit db: State) {
  access.check_head_librarian(staff)
  if db.kinds.size() > 0 {
    fail calls.invalid("The library already has evidence of its own.")
  }

  for paper in suggestion.Paper.all { db.kinds.insert(paper.name, paper.kind()) }
  replace_ladder(edit db, suggestion.ladder())
}

fn replace_ladder(edit db: State, take ladder: Ladder) {
  if not db.accepts_all_for(ladder) {
    fail calls.invalid("That asks for a kind of evidence that the desk no longer accepts.")
  }

  db.ladder = ladder
}
