// The rules that run after every change, whichever mutation made it. If one is broken, nothing is
// saved. Each `proved require` has `stet prove` show that no mutation can break that rule.
part of state

pub State is saved_state.Stored {
  keeps_members = true
  keeps_jobs = true
  staff_role = Role.staff.rank()  // The lowest rank for an export that takes `Staff`.

  fn rules(before: State, after: State, edit tx: saved_state.Tx) {
    State { cards } = after
    is_staff = tx.role >= Role.staff.rank()

    cards_by_staff = cards.all_changes(before.cards, (_, old_card, new_card) => {
      card = new_card else return false
      previous = old_card else return is_staff or card.account_id == tx.user_id
      is_staff and previous.account_id != tx.user_id and card.account_id != tx.user_id
    })

    tx.guard_rule("a card is never removed, and only other staff change it", cards_by_staff)
  }
}
