// Who evidence is from. Two letters from one source count as one, however its name was typed.
import calls
import fields
import text_search
import unicode
import server/backend { Staff }
import ./access
import ./state { State }

// Keeps only a name's letters and digits, without their case or accents.
pub fn key_for(name: Str) -> Text {
  var key = ""
  for letter in text_search.fold(unicode.nfkc(name)).chars {
    if unicode.is_letter(letter) or unicode.is_digit(letter) { key.push_char(letter) }
  }

  key
}

expect key_for("St. Mary’s  Church ") == key_for("st marys church")
expect key_for("Môreson Kliniek") == key_for("MORESON-KLINIEK")
expect key_for("Ward 18") != key_for("Ward 19")
expect key_for("?! …") == ""

// `cards` is how many have evidence from it that hasn't been withdrawn. `same_as` names the source
// that it's been merged into.
pub data Source { key: Text, name: Text, cards: Int = 0, same_as: Text? = none }

pub Source is fields.Fields

// This is worked out from the evidence, so that no copy of it is kept outside its private rows.
export query list(staff: Staff, db: State) -> List<Source> {
  known = by_key(db, staff)
  known.map((key, source) => Source {
    ..source,
    same_as: db.merged_sources.get(key).map(main => known[main].name),
  })
}

// Evidence from either then counts as being from one source, on every card.
export mutation merge(staff: Staff, edit db: State, key: Text, into: Text) {
  // That name now counts under the other source, and no other name is affected.
  claim if succeeds {
    (old db).merged_sources.row(key) is none and db.main_source(key) == (old db).main_source(into)
  }

  claim db.merged_sources.differs_only_at((old db).merged_sources, key)
  claim if succeeds and (old db).merges_are_one_step() { db.merges_are_one_step() }

  access.check_head_librarian(staff)
  known = by_key(db, staff)
  if not known.has(key) or not known.has(into) { fail calls.not_found("There's no such source.") }
  main = db.main_source(into)
  if db.main_source(key) == main {
    fail calls.invalid("Those already count as one source.", field: "into")
  }

  // Moving several names at once couldn't be undone by separating one.
  if db.merged_sources.has(key) {
    fail calls.invalid("This has already been merged into another source. Separate it first.")
  }

  if db.merged_sources.all().to_list().any(((_, other_main)) => other_main == key) {
    fail calls.invalid(
      "Other names are merged into this one. Separate those first, or merge the other way round."
    )
  }

  db.merged_sources.put(key, main)
}

export mutation separate(staff: Staff, edit db: State, key: Text) {
  // That name stands alone, and any others stay merged.
  claim if succeeds { db.main_source(key) == key }
  claim db.merged_sources.differs_only_at((old db).merged_sources, key)

  access.check_head_librarian(staff)
  db.merged_sources.remove(key)
}

// The page promises this, so that a slip costs nobody their level. Nothing calls it.
pub fn separating_undoes_a_merge(staff: Staff, edit db: State, key: Text, into: Text) {
  claim if succeeds {
    every name: Text { db.main_source(name) == (old db).main_source(name) }
  }

  merge(staff, edit db, key, into)
  separate(staff, edit db, key)
}

fn by_key(db: State, staff: Staff) -> Map<Text, Source> {
  var known = Map<Text, Source>()
  for folder in access.every_folder(db, staff) {
    var on_this_card = Set<Text>()
    for _, item in folder.evidence {
      key = item.source_key
      edit source = known.get_or_insert(key, Source { key, name: item.source })
      if item.withdrawal is none and on_this_card.add(key) { source.cards += 1 }
    }
  }

  known
}
