// A card, how long it keeps its level, and what would raise it. Its holder and the desk see the
// same.
import icons { Icon }
import time
import ../../share/dates
import ../../share/ladder { without_repeats }
import ../../src/cards { CardReport, Drop, Goal, LevelLabel, ShownEvidence }
import ./level_parts { Choices, books }

pub view CardSummary(report: CardReport) {
  <div class="summary">
    <CardFace report={report}/>
    if report.drop is some(drop) {
      <DropNotice drop={drop} report={report}/>
    } else {
      <NoDropNotice level={report.level}/>
    }
    <NextStep report={report}/>
  </div>
}

view CardFace(report: CardReport) {
  <div class="face rank-{report.level.rank % 5}">
    // Table Mountain, between Devil's Peak and Lion's Head.
    <svg viewBox="0 0 400 90" preserveAspectRatio="none" aria-hidden="true">
      <path d="M0 78 40 58 78 18 92 24 112 42 132 14 272 12 284 30 312 62 338 52 352 30 362 46 400 70V90H0Z"/>
    </svg>
    <p class="caption"><Icon name={icons.library_big}/>"Library card"</p>
    <div>
      <p class="level">{report.level.name}</p>
      <p class="limit">"Borrow {books(report.level.limit)} at a time"</p>
    </div>
    <p class="holder">
      <span>{report.name}</span><span class="number">"No. {report.number}"</span>
    </p>
  </div>
}

view DropNotice(drop: Drop, report: CardReport) {
  live is_soon = dates.is_soon(drop.last_day, report.today)
  live days_left = time.days_between(report.today, drop.last_day)
  live still_counted = report.evidence.filter(item => {
    item.status is :counts and not (item.details?.expires is some(day) and day <= drop.last_day)
  })

  <div class="card stack lasting" class.soon={@is_soon}>
    <h2>
      <Icon name={icons.calendar_clock}/>
      "{drop.to_keep.level.name} until {dates.written(drop.last_day)}"
    </h2>
    <p>
      if @days_left == 0 {
        <b>"That's today. "</b>
      } else if @is_soon {
        <b>"That's in {@days_left.with_noun("day", "days")}. "</b>
      }
      "After that it drops to {drop.to.name}, with {books(drop.to.limit)} at a time."
    </p>
    <p class="muted">
      "To keep it for longer, bring what will still count after {dates.written(drop.last_day)}"
    </p>
    <WhatToBring goal={drop.to_keep} counted={@still_counted}/>
    if not @is_soon {
      <small>"Some kinds only count for a few months, so come nearer the time."</small>
    }
  </div>
}

view NoDropNotice(level: LevelLabel) {
  <div class="card stack lasting">
    <h2><Icon name={icons.shield_check}/>"This level doesn't run out"</h2>
    <p class="muted">
      if level.rank == 0 {
        "Everyone qualifies for the {level.name} card, with no evidence at all."
      } else {
        "It's earned by evidence that has no expiry date."
      }
    </p>
  </div>
}

view NextStep(report: CardReport) {
  <div class="card stack next">
    if report.next is some(next) {
      <GoalAdvice lead="Next" goal={next} report={report}/>
      if report.shortcut is some(shortcut) {
        <hr/>
        <GoalAdvice lead="Or go straight to" goal={shortcut} report={report}/>
      }
    } else if report.level.rank == 0 {
      <h2><Icon name={icons.layers}/>"This is the only level so far"</h2>
      <p class="muted">"The head librarian can add more, on the Levels screen."</p>
    } else {
      <h2><Icon name={icons.award}/>"This is the highest level"</h2>
      <p class="muted">"No card lets you borrow more."</p>
    }
    <p class="more"><a href="/levels">"See every level, and where to get evidence"</a></p>
  </div>
}

view GoalAdvice(lead: Str, goal: Goal, report: CardReport) {
  live fewest = goal.fewest.with_noun("more item", "more items")

  <div class="stack goal rank-{goal.level.rank % 5}">
    <hgroup>
      <h2><span class="swatch"></span>"{lead}: {goal.level.name}"</h2>
      <p>"{@fewest}, to borrow {books(goal.level.limit)} at a time"</p>
    </hgroup>
    <WhatToBring goal={goal} counted={report.evidence.filter(item => item.status is :counts)}/>
  </div>
}

// Nobody should make a trip for a letter that then doesn't count, so this names the sources that
// are already `counted`.
view WhatToBring(goal: Goal, counted: [ShownEvidence]) {
  <Choices choices={goal.choices}/>
  for item in counted {
    details = item.details else continue
    if goal.choices.any(choice => choice.has(details.kind)) {
      <small>"Another {details.kind} from {details.source} won't help."</small>
    }
  }
  if goal.choices.any(choice => without_repeats(choice).size < choice.size) {
    <small>"Two of a kind have to come from different sources."</small>
  }
}
