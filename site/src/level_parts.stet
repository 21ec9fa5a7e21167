// How levels, and the evidence that they ask for, are drawn on every screen.
import icons { Icon }
import ../../share/ladder { how_many, without_repeats }
import ../../src/cards { LevelLabel }
import ../../src/kinds { ListedKind }

pub fn books(limit: Int) -> Text { limit.with_noun("book", "books") }

pub fn kind_names(all_kinds: [ListedKind], ids: [Text]) -> List<Text> {
  ids.map(id => {
    kind = all_kinds.first_where(it => it.id == id) else panic("kinds are never removed")
    Text(kind.details.name)
  })
}

pub view LevelBadge(level: LevelLabel) {
  <span class="badge level-badge rank-{level.rank % 5}">{level.name}</span>
}

// Counts how many there are of one kind of evidence.
pub view Stepper(name: Str, count: Int, on.less, on.more) {
  <div class="stepper" role="group" aria-label={name}>
    <button
      type="button"
      class="icon small"
      aria-label="One less {name}"
      disabled={count == 0}
      on.click={on.less()}
    >
      <Icon name={icons.minus}/>
    </button>
    <b>{count}</b>
    <button type="button" class="icon small" aria-label="One more {name}" on.click={on.more()}>
      <Icon name={icons.plus}/>
    </button>
    <span>{name}</span>
  </div>
}

// Any one of the choices will do. Each has the names of all the items that it takes.
pub view Choices(choices: [List<Text>]) {
  <ul class="choices" class.short={choices.all(names => names.size == 1)}>
    for at, names in choices key at {
      <li>
        if at > 0 { <span class="joiner">"or "</span> }
        for position, name in without_repeats(names) key name {
          if position > 0 { <span class="joiner">" + "</span> }
          <span class="item"><b>"{how_many(names, name)} × "</b>{name}</span>
        }
      </li>
    }
  </ul>
}
