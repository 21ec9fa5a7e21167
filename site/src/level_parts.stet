// How levels, and the evidence that they ask for, are drawn on every screen.
import ../../share/ladder { how_many, without_repeats }
import ../../src/kinds { ListedKind }

pub fn books(limit: Int) -> Text { limit.with_noun("book", "books") }

pub fn kind_names(all_kinds: [ListedKind], ids: [Text]) -> List<Text> {
  ids.map(id => {
    kind = all_kinds.first_where(it => it.id == id) else panic("kinds are never removed")
    Text(kind.details.name)
  })
}

// Any one of the choices will do. Each has the names of all the items that it takes.
pub view Choices(choices: [List<Text>]) {
  <ul class="choices">
    for at, names in choices key at {
      <li>
        if at > 0 { <span class="joiner">"or "</span> }
        for position, name in without_repeats(names) key name {
          if position > 0 { <span class="joiner">" + "</span> }
          <span class="item"><b>"{how_many(names, name)} × "</b>{name}</span>
        }
      </li>
    }
  </ul>
}
