// What staff do to other people's accounts. Each can change those of a lower rank, and head
// librarians can also demote or disable each other. Nobody can change their own, so a head
// librarian is always left.
//
// Nothing here sets a password or an address, since whoever can do that can sign in as anyone, and
// read what's private to them. People choose their own passwords, by a link that's mailed to them.
import calls
import fields
import server/backend { After, Staff, Tx }
import server/members
import server/password_reset
import server/saved_state { Database }
import ./access
import ./account { PersonName }
import ./account_mail
import ./calendar
import ./roles
import ./roles { Role }
import ./state { Card, database, State }

// If the role went to whoever joined first, a stranger could take over a new server. Any new
// ADMIN_EMAIL adds another head librarian, who can then disable the old ones.
pub fn add_first_head_librarian() {
  members.add_admin_from_env_with(
    "ADMIN_EMAIL",
    "ADMIN_PASSWORD",
    database,
    Role.head_librarian.rank(),
    (draft, head) => {
      issued = calendar.today(draft.tx.now)
      _ = draft.state.issue_card(Card { name: "Head librarian", account_id: head.id, issued })
    },
  )
}

pub data Person {
  key id: Text,
  name: Text,
  card_number: Text,
  email: Text,
  role: Role,
  is_invited: Bool,
  is_disabled: Bool,
  may_change: Bool,
}

pub Person is fields.Fields

export query list(staff: Staff) -> List<Person> {
  database.members().list().items.filter_map(member => {
    // There's none only if their account has been removed since the list was read.
    (card_number, card) = try database.state().card_of(member.id)
    some(Person {
      id: member.id,
      name: card.name,
      card_number,
      email: member.name,
      role: roles.with_rank(member.role),
      is_invited: member.invited,
      is_disabled: member.disabled,
      may_change: access.may_change_account(staff, member),
    })
  })
}

// Adds a member with a new card, and mails them a link.
// Checking the mail settings needs a port, which a transaction can't use. So this returns `After`,
// and Invitation's `save` is the transaction.
export mutation invite(
  _: Staff,
  name: PersonName,
  email: Text,
  role: Role,
) -> After<Invitation, ()> {
  account_mail.check_can_send()
  After(Invitation { name, email, role })
}

data Invitation { name: PersonName, email: Text, role: Role }

Invitation is backend.Change {
  fn save(self, staff: Staff, edit db: State, edit tx: Tx) {
    // The link opens a new card in their name, and never one that has someone else's evidence.
    claim if succeeds {
      every password_reset.invite<Database<State>>(_, _, _, _) returned member {
        any number: Text {
          (old db).cards.row(number) is none
            and db.cards.row(number) is some(card)
            and card.account_id == member.id
            and card.name == @name
        }
      }
    }

    if @role is not :member { access.check_head_librarian(staff) }
    check_address_is_free(tx, @email)
    member = password_reset.invite(edit tx, @email, members.as_staff(staff), database)
    members.set_role(edit tx, member.id, @role.rank(), members.as_staff(staff), database)
    _ = db.issue_card(Card { name: @name, account_id: member.id, issued: calendar.today(tx.now) })
  }
}

// Even an account that's only been invited has a card, which the accounts library would hand to
// whoever is invited at that address next.
pub fn check_address_is_free(tx: Tx, email: Str) {
  if tx.members.by_name(email) is not none {
    fail calls.invalid("That address already belongs to another card.", field: "email")
  }
}

// Mails a new link to someone who hasn't accepted, and ends their old one.
export mutation invite_again(_: Staff, id: Text) -> After<NewLink, ()> {
  account_mail.check_can_send()
  After(NewLink { id })
}

data NewLink { id: Text }

NewLink is backend.Change {
  fn save(self, staff: Staff, edit _db: State, edit tx: Tx) {
    claim if succeeds {
      every password_reset.invite<Database<State>>(_, _, _, _) returned member { member.id == @id }
    }

    waiting = tx.members.get(@id) else fail calls.not_found("That invitation has been withdrawn.")
    if not waiting.invited {
      fail calls.invalid("They've already accepted their invitation.")
    }

    member = password_reset.invite(edit tx, waiting.name, members.as_staff(staff), database)

    // The proofs can't see what the accounts library has done.
    if member.id != @id { panic("the account is the same one") }
  }
}

// Removes someone who hasn't accepted, which ends their link and frees their address. Their card
// stays, and can still be used at the desk.
export mutation withdraw(staff: Staff, edit db: State, edit tx: Tx, id: Text) {
  members.withdraw_invitation(edit tx, id, members.as_staff(staff), database)

  // The proofs of the rules can't see what the accounts library has done.
  if tx.members.get(id) is not none { panic("the account has been removed") }
  (number, _) = db.card_of(id) else panic("every account has a card")
  db.cards.put(number, Card { ..access.card_to_change(db, tx, number), account_id: none })
}

export mutation set_role(staff: Staff, edit _db: State, edit tx: Tx, id: Text, role: Role) {
  access.check_head_librarian(staff)
  members.set_role(edit tx, id, role.rank(), members.as_staff(staff), database)
}

// For someone who has left. They're signed out and can't sign in, and their rows stay.
export mutation set_disabled(
  staff: Staff,
  edit _db: State,
  edit tx: Tx,
  id: Text,
  is_disabled: Bool,
) {
  if is_disabled {
    members.disable(edit tx, id, members.as_staff(staff), database)
  } else {
    members.enable(edit tx, id, members.as_staff(staff), database)
  }
}
