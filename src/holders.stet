// What the desk can change about a card, apart from its evidence.
import calls { Edit }
import server/backend { After, Staff, Tx }
import server/members
import server/password_reset
import server/saved_state { Database }
import ./access
import ./account { PersonName }
import ./account_mail
import ./people
import ./state { Card, database, State }

export mutation rename(
  _: Staff,
  edit db: State,
  edit tx: Tx,
  number: Text,
  name: Edit<PersonName>,
) -> PersonName {
  var card = access.card_to_change(db, tx, number)
  card.name = name.over(card.name)
  db.cards.put(number, card)
  card.name
}

// Gives a card that was issued at the desk a new account, and mails its holder a link to that.
// Checking the mail settings needs a port, so the transaction is OnlineAccess's `save`.
export mutation invite(_: Staff, number: Text, email: Text) -> After<OnlineAccess, ()> {
  account_mail.check_can_send()
  After(OnlineAccess { number, email })
}

data OnlineAccess { number: Text, email: Text }

OnlineAccess is backend.Change {
  fn save(self, staff: Staff, edit db: State, edit tx: Tx) {
    // The link opens the card that the desk chose.
    claim if succeeds {
      every password_reset.invite<Database<State>>(_, _, _, _) returned member {
        db.cards.row(@number)?.account_id == member.id
      }
    }

    card = access.card_to_change(db, tx, @number)
    if card.account_id is not none { fail calls.invalid("This card already has an account.") }
    people.check_address_is_free(tx, @email)
    member = password_reset.invite(edit tx, @email, members.as_staff(staff), database)

    // The proofs of the rules can't see what the accounts library has done.
    if member.id == tx.user_id or tx.members.get(member.id)?.invited != true {
      panic("the account is new")
    }

    db.cards.put(@number, Card { ..card, account_id: member.id })
  }
}
