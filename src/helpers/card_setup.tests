// Setting up a scene's levels, cards and evidence, and reading a card back.
import calls { Edit }
import time
import server/scenarios { TestClient }
import ../../share/ladder { LevelName, Limit, level }
import ../cards { CardReport }
import ../desk
import ../evidence { NewEvidence, SourceName }
import ../kinds { KindDetails }
import ../levels { LevelDetails }
import ../state { PersonName }
import ./users { signed_in }

// Returns the head librarian, of a library that has the suggested levels.
pub fn head_with_levels() -> TestClient {
  head = signed_in("admin")
  if head.send(Server.kinds.list()).is_empty() { head.send(Server.levels.start_from_suggestion()) }
  head
}

pub fn details_for(name: LevelName, limit: Limit, ways: [List<Text>]) -> LevelDetails {
  LevelDetails { name, limit, combinations: level(name, limit, ways).combinations }
}

pub fn rename_kind(head: TestClient, id: Str, name: Str) {
  saved =
    head.send(Server.kinds.list()).first_where(it => it.id == id)?.details else panic("listed")
  _ = head.send(Server.kinds.update(id, Edit.of(saved, KindDetails { ..saved, name })))
}

pub fn rename_level(head: TestClient, id: Str, name: Str) {
  saved = head.send(Server.levels.details(id))
  _ = head.send(Server.levels.update(id, Edit.of(saved, LevelDetails { ..saved, name })))
}

// A scene starts on 1 March 2027. An empty `expires` is for an item that never does.
pub fn brought(kind_id: Str, source: SourceName, expires: Str = "2027-12-31") -> NewEvidence {
  NewEvidence { kind_id, source, expires: time.Date.parse(expires) }
}

// Issues a card with this evidence on it, and returns its number.
pub fn walk_in(staff: TestClient, name: PersonName, items: [NewEvidence]) -> Text {
  number = staff.send(Server.desk.issue(name))
  for item in items { staff.send(Server.evidence.record(number, item)) }
  number
}

pub fn number_of(holder: TestClient) -> Text { holder.send(Server.cards.mine()).number }

// Has `staff` record each of these on the holder's card.
pub fn record_all(staff: TestClient, holder: TestClient, items: [NewEvidence]) {
  number = number_of(holder)
  for item in items { staff.send(Server.evidence.record(number, item)) }
}

pub fn report_on(staff: TestClient, number: Str) -> CardReport {
  staff.send(Server.desk.card(number)).report
}

pub const own_card = "That's your own card, so a colleague has to do this for you."
