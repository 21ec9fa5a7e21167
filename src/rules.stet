// The rules that run after every change, whichever mutation made it. If one is broken, nothing is
// saved. Each `proved require` has `stet prove` show that no mutation can break that rule.
part of state

pub State is saved_state.Stored {
  keeps_members = true
  keeps_jobs = true
  staff_role = Role.staff.rank()  // The lowest rank for an export that takes `Staff`.

  fn rules(before: State, after: State, edit tx: saved_state.Tx) {
    State { ladder, kinds, cards } = after
    is_staff = tx.role >= Role.staff.rank()
    is_head = tx.role >= Role.head_librarian.rank()

    ladder_by_head = is_head or ladder == before.ladder
    kept_ladder = tx.keeps_rule("only the head librarian changes the levels", ladder_by_head)
    proved require kept_ladder

    kinds_by_head = kinds.all_changes(before.kinds, (_, _, kind) => is_head and kind is not none)
    kept_kinds = tx.keeps_rule(
      "a kind of evidence is never removed, and only the head librarian changes it",
      kinds_by_head,
    )
    proved require kept_kinds

    cards_by_staff = cards.all_changes(before.cards, (_, old_card, new_card) => {
      card = new_card else return false
      previous = old_card else return is_staff or card.account_id == tx.user_id
      is_staff and previous.account_id != tx.user_id and card.account_id != tx.user_id
    })

    tx.guard_rule("a card is never removed, and only other staff change it", cards_by_staff)
  }

  // A start also tests these on the rows that it finds.
  fn invariants(before: State, after: State, edit checks: saved_state.Checks) {
    asks_for_accepted = (after.ladder == before.ladder or after.accepts_all_for(after.ladder))
      and after.kinds.all_changes(before.kinds, (id, _, _) => {
        after.accepts(id) or not before.accepts(id) or not after.ladder.asks_for(id)
      })

    kept_accepted = checks.keeps_rule(
      "no level asks for evidence that the desk doesn't accept",
      asks_for_accepted,
    )
    proved require kept_accepted
  }
}
