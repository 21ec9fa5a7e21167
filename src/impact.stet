// What a change to the levels would do to today's cards, so that the head librarian can see before
// saving it.
import server/backend { Now, Staff }
import ../share/ladder { Ladder }
import ./access
import ./calendar
import ./cards
import ./levels { LevelDetails }
import ./standing
import ./state { State }

// How many people could then borrow more, and how many less. `go_over` counts the cards that would
// have more than their limit out, and don't now.
pub data Impact { gain: Int = 0, lose: Int = 0, go_over: Int = 0 }

// `id` is none for a new level. This gives none if the level doesn't fit among the others.
export query of_saving(
  staff: Staff,
  db: State,
  now: Now,
  id: Text?,
  level: LevelDetails,
) -> Impact? {
  access.check_head_librarian(staff)
  proposed = levels.with_level(db.ladder, level.to_level(id else "")) catch _ { return none }
  compare(db, staff, now, proposed)
}

export query of_removing(staff: Staff, db: State, now: Now, id: Text) -> Impact {
  access.check_head_librarian(staff)
  compare(db, staff, now, levels.without_level(db.ladder, id))
}

fn compare(db: State, staff: Staff, now: Now, proposed: Ladder) -> Impact {
  today = calendar.today(now).day_number()
  var impact = Impact {}
  for folder in access.every_folder(db, staff) {
    held = standing.held_on(cards.items_in(db, folder), today)
    (limit, new_limit) = (limit_for(db.ladder, held), limit_for(proposed, held))
    if new_limit > limit { impact.gain += 1 }
    if new_limit < limit { impact.lose += 1 }
    if new_limit < folder.loans.size <= limit { impact.go_over += 1 }
  }

  impact
}

fn limit_for(ladder: Ladder, held: [Text]) -> Int { ladder.levels[ladder.rank_for(held)].limit }
