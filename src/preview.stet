// What an item would do for a card, so that the desk can tell its holder before recording it.
import time
import ./access { Folder }
import ./cards { CardReport, LevelLabel }
import ./state { Evidence, State }

pub type Effect =
  | rises(LevelLabel)
  | lasts_longer(time.Date?)  // It's none if the level would no longer run out.
  | repeats
  | gets_closer(level: LevelLabel, still_needed: Int)
  | no_change

pub fn effect_of(db: State, take folder: Folder, item: Evidence, today: time.Date) -> Effect {
  before = cards.report(db, folder, today)
  folder.evidence[folder.evidence.size + 1] = item
  after = cards.report(db, folder, today)

  if after.level != before.level { return :rises(after.level) }
  if after.drop?.last_day != before.drop?.last_day { return :lasts_longer(after.drop?.last_day) }
  if repeats_in(after) > repeats_in(before) { return :repeats }
  if after.next is some(next) and before.next is some(was) and next.fewest < was.fewest {
    return :gets_closer(next.level, next.fewest)
  }

  :no_change
}

fn repeats_in(report: CardReport) -> Int { report.evidence.count(item => item.status is :repeat) }
