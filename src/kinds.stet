// The kinds of evidence that the library accepts. Anyone may read them, and the head librarian
// defines them.
import calls { Edit }
import unicode
import server/backend { Staff, Tx }
import ./access
import ./names
import ./state { Hint, Kind, KindName, Months, State }

pub data KindDetails { name: KindName, hint: Hint = "", max_months: Months? = none }
pub data ListedKind { key id: Text, details: KindDetails, is_retired: Bool }

fn KindDetails.new(kind: Kind) -> KindDetails {
  KindDetails { name: kind.name, hint: kind.hint, max_months: kind.max_months }
}

export query list(db: State) -> List<ListedKind> by anyone { listed(db) }

pub fn listed(db: State) -> List<ListedKind> {
  all_kinds = db.kinds.all().map(row => {
    kind = row.value()
    ListedKind { id: row.key(), details: KindDetails(kind), is_retired: kind.is_retired }
  })

  all_kinds.sorted_by(kind => unicode.name_key(kind.details.name))
}

export mutation add(staff: Staff, edit db: State, edit tx: Tx, details: KindDetails) -> Text {
  access.check_head_librarian(staff)
  id = tx.new_id()
  check_name_is_free(db, id, details.name)
  KindDetails { name, hint, max_months } = details
  db.kinds.insert(id, Kind { name, hint, max_months })
  id
}

// Evidence that's already recorded keeps its expiry date.
export mutation update(
  staff: Staff,
  edit db: State,
  id: Text,
  details: Edit<KindDetails>,
) -> KindDetails {
  access.check_head_librarian(staff)
  saved = find(db, id)
  KindDetails { name, hint, max_months } = details.over(KindDetails(saved))
  if name != saved.name { check_name_is_free(db, id, name) }
  edited = Kind { name, hint, max_months, is_retired: saved.is_retired }
  db.kinds.put(id, edited)
  KindDetails(edited)
}

export mutation set_retired(staff: Staff, edit db: State, id: Text, is_retired: Bool) {
  access.check_head_librarian(staff)
  if is_retired and db.ladder.asks_for(id) {
    fail calls.invalid("A level still asks for that. Take it out of every combination first.")
  }

  db.kinds.put(id, Kind { ..find(db, id), is_retired })
}

pub fn find(db: State, id: Str) -> Kind {
  db.kinds.get(id) else fail calls.not_found("There's no such kind of evidence.")
}

fn check_name_is_free(db: State, id: Str, name: Str) {
  for row in db.kinds.all() {
    if row.key() != id and names.are_same(row.value().name, name) {
      fail calls.invalid("There's already a kind of evidence with that name.", field: "name")
    }
  }
}
