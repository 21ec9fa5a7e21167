// What the desk can change about a card, apart from its evidence and its loans.
import calls { CallError, Edit }
import server/backend { After, Staff, Tx }
import server/members
import server/password_reset
import server/saved_state { Database }
import ./access { Folder }
import ./account { PersonName }
import ./account_mail
import ./calendar
import ./people
import ./roles { Role }
import ./state { Card, database, Reason, Stamp, State, TakeBack }

export mutation rename(
  _: Staff,
  edit db: State,
  edit tx: Tx,
  number: Text,
  name: Edit<PersonName>,
) -> PersonName {
  var card = access.card_to_change(db, tx, number)
  card.name = name.over(card.name)
  db.cards.put(number, card)
  card.name
}

// Gives a card that was issued at the desk a new account, and mails its holder a link to that.
// Checking the mail settings needs a port, so the transaction is OnlineAccess's `save`.
export mutation invite(_: Staff, number: Text, email: Text) -> After<OnlineAccess, ()> {
  account_mail.check_can_send()
  After(OnlineAccess { number, email })
}

data OnlineAccess { number: Text, email: Text }

OnlineAccess is backend.Change {
  fn save(self, staff: Staff, edit db: State, edit tx: Tx) {
    // The link opens the card that the desk chose.
    claim if succeeds {
      every password_reset.invite<Database<State>>(_, _, _, _) returned member {
        db.cards.row(@number)?.account_id == member.id
      }
    }

    card = access.card_to_change(db, tx, @number)
    if card.account_id is not none { fail calls.invalid("This card already has an account.") }
    people.check_address_is_free(tx, @email)
    member = password_reset.invite(edit tx, @email, members.as_staff(staff), database)

    // The proofs of the rules can't see what the accounts library has done.
    if member.id == tx.user_id or tx.members.get(member.id)?.invited != true {
      panic("the account is new")
    }

    db.cards.put(@number, Card { ..card, account_id: member.id })
  }
}

// ## Taking a card back

pub data Account { id: Text, email: Text }

// What the head librarian is shown before they decide.
export query account(staff: Staff, number: Text) -> Account {
  access.check_head_librarian(staff)
  id = access.find_card(database.state(), number).account_id else fail no_account()
  member = database.members().get(id) else fail no_account()
  Account { id, email: member.name }
}

fn no_account() -> CallError { calls.invalid("This card has no account.") }

// Closes the card's account, and leaves it a desk card. `account_id` is the account that the head
// librarian was shown. Its address can't change, so its id is enough to say what they saw.
export mutation take_back(
  staff: Staff,
  edit db: State,
  edit tx: Tx,
  number: Text,
  account_id: Text,
  reason: Reason,
) {
  // This is the only way to close an account that's been used, so these hold of every one.
  claim before members.remove_account<Database<State>>(_, closed, _, _) {
    staff.role >= Role.head_librarian.rank() and closed == account_id
  }

  claim if succeeds {
    (old tx).members.get(account_id) is some(member)
      and not member.invited
      and member.role < Role.staff.rank()
      and tx.members.get(account_id) is none
  }

  // The card shows that it was taken back, and loses nothing but its account.
  spec stamp = Stamp { account_id: (old tx).user_id, day: calendar.today((old tx).now) }
  claim if succeeds {
    (old db).cards.row(number) is some(was)
      and db.cards.row(number) is some(card)
      and was.account_id == account_id
      and card.account_id is none
      and (card.name, card.issued) == (was.name, was.issued)
      and card.take_backs == was.take_backs + [TakeBack { stamp, reason }]
  }

  claim db.cards.differs_only_at((old db).cards, number)
  claim identical(db, State { ..old db, cards: db.cards })

  // No card is left naming somebody who can't be found.
  claim if succeeds { not is_named_in(old db, account_id) }

  access.check_head_librarian(staff)
  check_may_close(db, staff, tx, number, account_id)
  var card = access.card_to_change(db, tx, number)
  members.remove_account(edit tx, account_id, members.as_staff(staff), database)

  // The proofs can't see what the accounts library has done.
  if tx.members.get(account_id) is not none { panic("the account has been removed") }
  card.account_id = none
  card.take_backs.push(TakeBack { stamp: Stamp(tx), reason })
  db.cards.put(number, card)
}

fn check_may_close(db: State, staff: Staff, tx: Tx, number: Str, shown_id: Str) {
  id = access.find_card(db, number).account_id else fail no_account()
  if id != shown_id {
    fail calls.invalid("This card now has a different account from the one that you were shown.")
  }

  member = tx.members.get(id) else panic("a card's account exists")
  if member.invited {
    fail calls.invalid("Its invitation is still waiting. Withdraw that on Accounts instead.")
  }

  if member.role >= Role.staff.rank() {
    fail calls.invalid("A card can't be taken back from desk staff or a head librarian.")
  }

  // A stamp only has an account's id, and finds its name and number by way of its card.
  if access.every_folder(db, staff).any(folder => is_named_on(folder, id)) {
    fail calls.invalid(
      "This account has recorded or withdrawn evidence, or taken a card back, so it has to stay."
    )
  }
}

fn is_named_on(folder: Folder, id: Str) -> Bool {
  folder.card.take_backs.any(it => it.stamp.account_id == id)
    or folder.evidence.any(
      (_, it) => it.recorded.account_id == id or it.withdrawal?.stamp.account_id == id
    )
}

spec fn is_named_in(db: State, id: Str) -> Bool {
  any number: Text {
    db.cards.row(number) is some(card)
      and ((any it in card.take_backs { it.stamp.account_id == id }) or any at: Int {
        access.contents_of(db.evidence.row((number, at))) is some(item)
          and (item.recorded.account_id == id or item.withdrawal?.stamp.account_id == id)
      })
  }
}
