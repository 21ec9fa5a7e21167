// Who may see and do what. Queries and mutations get their rows from these functions, and don't
// test the user themselves.
import calls
import server/backend { Staff, User }
import ./roles { Role }
import ./state { Card, State }

pub fn check_head_librarian(staff: Staff) {
  if staff.role < Role.head_librarian.rank() {
    fail calls.forbidden("Only the head librarian can do that.")
  }
}

// What the library has on one person.
pub data Folder { number: Text, card: Card }

pub fn own_folder(db: State, user: User) -> Folder {
  (number, card) = db.card_of(user.id) else panic("every account has a card")
  Folder { number, card }
}
