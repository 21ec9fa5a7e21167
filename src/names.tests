import server/scenarios { TestClient }
import ./helpers/card_setup { details_for, head_with_levels, rename_kind, rename_level }
import ./kinds { KindDetails }
import ./levels
import ./main { play }

const kind_is_taken = "There's already a kind of evidence with that name."
const level_is_taken = "There's already a level with that name."

fn add_kind(head: TestClient, name: Str) { _ = head.send(Server.kinds.add(KindDetails { name })) }

fn add_level(head: TestClient, name: Str, limit: Int) {
  head.send(Server.levels.add(details_for(name, limit, [["letter"]])))
}

test "a kind or a level can't take another's name by spacing it differently" with scenarios {
  play(() => {
    head = head_with_levels()
    add_kind(head, "Letter two")
    add_level(head, "Letter two", 20)
    for name in ["Letter  two", "Letter\u{a0}two", "Letter\ntwo"] {
      expect add_kind(head, name) fails e and e.message == kind_is_taken
      expect rename_kind(head, "bill", name) fails e and e.message == kind_is_taken
      expect add_level(head, name, 30) fails e and e.message == level_is_taken
      expect rename_level(head, "full", name) fails e and e.message == level_is_taken
    }

    add_kind(head, "Lettertwo")
    add_level(head, "Lettertwo", 30)
  })
}

// Unicode's White_Space.
const spaces =
  "\t\n\u{b}\u{c}\r \u{85}\u{a0}\u{1680}\u{2000}\u{2001}\u{2002}\u{2003}\u{2004}\u{2005}"
    + "\u{2006}\u{2007}\u{2008}\u{2009}\u{200a}\u{2028}\u{2029}\u{202f}\u{205f}\u{3000}"

type Space = Int where 0 <= it <= 24
type Gap = List<Space> where it.size <= 3

// Puts the gaps before, between and after three words.
fn spaced(gaps: [Gap; 4]) -> Text {
  var name = ""
  for at, word in ["Red", "Cross", "note", ""] {
    for space in gaps[at] { name.push_char(spaces.chars.list()[space]) }
    name.add(word)
  }

  name
}

test "two names are one if they have white space between the same words, whatever it is" (
  first: [Gap; 4],
  second: [Gap; 4],
) with scenarios {
  play(() => {
    head = head_with_levels()
    add_kind(head, spaced(first))
    add_level(head, spaced(first), 20)
    if [1, 2].all(at => first[at].is_empty() == second[at].is_empty()) {
      expect add_kind(head, spaced(second)) fails e and e.message == kind_is_taken
      expect add_level(head, spaced(second), 30) fails e and e.message == level_is_taken
    } else {
      add_kind(head, spaced(second))
      add_level(head, spaced(second), 30)
    }
  })
}
