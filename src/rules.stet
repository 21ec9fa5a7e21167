// The rules that run after every change, whichever mutation made it. If one is broken, nothing is
// saved. Each `proved require` has `stet prove` show that no mutation can break that rule.
part of state

pub State is saved_state.Stored {
  keeps_members = true
  keeps_jobs = true
  staff_role = Role.staff.rank()  // The lowest rank for an export that takes `Staff`.

  fn rules(before: State, after: State, edit tx: saved_state.Tx) {
    // A new table won't compile until it's listed here, so that it isn't left without rules.
    State { ladder, kinds: _, cards, evidence, merged_sources, loans } = after
    level_rules(before, after, edit tx)
    role_rules(edit tx)
    card_rules(before, after, edit tx)
    evidence_rules(before, after, edit tx)
    loan_rules(before, after, edit tx)

    // So borrowing never changes a level, and a card that drops or changes hands keeps its books.
    // Keep this rule here: Stet only passes those functions' `proved require` lines on to the
    // mutations while their caller has one of its own.
    loans_stand_apart = loans.all_changes(before.loans, (_, _, _) => {
      ladder == before.ladder
        and cards.all_changes(before.cards, (_, _, _) => false)
        and evidence.all_changes(before.evidence, (_, _, _) => false)
        and merged_sources.all_changes(before.merged_sources, (_, _, _) => false)
    })

    kept_apart = tx.keeps_rule(
      "loans never change along with a card, or with anything that decides its level",
      loans_stand_apart,
    )
    proved require kept_apart
  }

  // A start also tests these on the rows that it finds.
  fn invariants(before: State, after: State, edit checks: saved_state.Checks) {
    asks_for_accepted = (after.ladder == before.ladder or after.accepts_all_for(after.ladder))
      and after.kinds.all_changes(before.kinds, (id, _, _) => {
        after.accepts(id) or not before.accepts(id) or not after.ladder.asks_for(id)
      })

    kept_accepted = checks.keeps_rule(
      "no level asks for evidence that the desk doesn't accept",
      asks_for_accepted,
    )
    proved require kept_accepted

    // Otherwise one source could count twice. A build that works keys out in another way won't
    // start until the saved ones have been upgraded.
    has_own_key = after.evidence.all_changes(before.evidence, (_, old_row, new_row) => {
      row = new_row else return true
      item = row.read(private_rows.read_as(row.owner)) else return false
      earlier = old_row?.read(private_rows.read_as(row.owner))
      if earlier?.source == item.source and earlier?.source_key == item.source_key { return true }
      item.source_key == sources.key_for(item.source) and not item.source_key.is_empty()
    })

    kept_own_key = checks.keeps_rule("evidence is counted under its own source's key", has_own_key)
    proved require kept_own_key

    // Otherwise two names for one source could be counted under different keys.
    no_new_merge =
      after.merged_sources.all_changes(before.merged_sources, (_, _, main) => main is none)
    is_one_step = no_new_merge or after.has_no_chain_of_merges()
    checks.guard_rule("a source is only merged into one that stands by itself", is_one_step)

    // Each half of `is_valid` follows from one of the rules above.
    prove if before.is_valid() and asks_for_accepted { after.asks_only_for_accepted() }
    prove if before.is_valid() and checks.have_passed() { after.merges_are_one_step() }
    proved require if before.is_valid() and checks.have_passed() { after.is_valid() }
  }
}

// What the invariants add up to. It's true of a new library, and of every state that's saved or
// started from, so other proofs can rely on it.
pub spec fn State.is_valid(self) -> Bool { @asks_only_for_accepted() and @merges_are_one_step() }

spec fn State.asks_only_for_accepted(self) -> Bool {
  every level in @ladder.levels {
    every combination in level.combinations {
      every id in combination.kinds { @kinds.row(id) is some(kind) and not kind.is_retired }
    }
  }
}

pub spec fn State.merges_are_one_step(self) -> Bool {
  every key: Text {
    if @merged_sources.row(key) is some(main) { @merged_sources.row(main) is none }
  }
}

pub proof fn a_new_library_is_valid() { claim State {}.is_valid() }

fn State.has_no_chain_of_merges(self) -> Bool {
  claim if result { @merges_are_one_step() }

  @merged_sources.all().to_list().all(((_, main)) => not @merged_sources.has(main))
}

fn State.is_someone_elses(self, number: Str, account_id: Str) -> Bool {
  @cards.get(number) is some(card) and card.account_id != account_id
}

// ## Levels, and the kinds and sources that count towards them

fn level_rules(before: State, after: State, edit tx: saved_state.Tx) {
  State { ladder, kinds, merged_sources, .. } = after
  is_head = tx.role >= Role.head_librarian.rank()

  ladder_by_head = is_head or ladder == before.ladder
  kept_ladder = tx.keeps_rule("only the head librarian changes the levels", ladder_by_head)
  proved require kept_ladder

  kinds_by_head = kinds.all_changes(before.kinds, (_, _, kind) => is_head and kind is not none)
  kept_kinds = tx.keeps_rule(
    "a kind of evidence is never removed, and only the head librarian changes it",
    kinds_by_head,
  )
  proved require kept_kinds

  // These aren't invariants, since some names were saved that now count as the same.
  kind_names_are_free = kinds.all_changes(before.kinds, (_, old_kind, new_kind) => {
    kind = new_kind else return true
    old_kind?.name == kind.name
      or kinds.all().values().count(it => names.are_same(it.name, kind.name)) == 1
  })

  tx.guard_rule("a kind of evidence is never given another's name", kind_names_are_free)

  level_names_are_free = ladder == before.ladder or ladder.levels.all(level => {
    before.ladder.levels.any(it => it.id == level.id and it.name == level.name)
      or ladder.levels.count(it => names.are_same(it.name, level.name)) == 1
  })

  tx.guard_rule("a level is never given another's name", level_names_are_free)

  merges_by_head = merged_sources.all_changes(before.merged_sources, (_, _, _) => is_head)
  kept_merges = tx.keeps_rule("only the head librarian says which sources are one", merges_by_head)
  proved require kept_merges
}

// ## Roles

fn role_rules(edit tx: saved_state.Tx) {
  is_head = tx.role >= Role.head_librarian.rank()
  roles_by_head = is_head or tx.members.new_roles().all(it => it.role < Role.staff.rank())
  tx.guard_rule("only the head librarian gives out roles", roles_by_head)
}

// ## Cards

fn card_rules(before: State, after: State, edit tx: saved_state.Tx) {
  State { cards, .. } = after
  is_staff = tx.role >= Role.staff.rank()
  is_head = tx.role >= Role.head_librarian.rank()
  today = calendar.today(tx.now)
  stamp = Stamp { account_id: tx.user_id, day: today }

  cards_by_staff = cards.all_changes(before.cards, (_, old_card, new_card) => {
    card = new_card else return false
    previous = old_card else return is_staff or card.account_id == tx.user_id
    is_staff and previous.account_id != tx.user_id and card.account_id != tx.user_id
  })

  kept_cards =
    tx.keeps_rule("a card is never removed, and only other staff change it", cards_by_staff)
  proved require kept_cards

  is_dated = cards.all_changes(before.cards, (_, old_card, new_card) => {
    new_card is none or new_card?.issued == (old_card?.issued else today)
  })

  kept_dated = tx.keeps_rule("a card has the day that it was issued in Cape Town", is_dated)
  proved require kept_dated

  keeps_account = cards.all_changes(before.cards, (_, old_card, new_card) => {
    (some(previous), some(card)) = (old_card, new_card) else return true
    match (previous.account_id, card.account_id) {
      (none, some(id)) => tx.members.get(id)?.invited == true
      (some(id), none) => tx.members.get(id) is none
      (old_id, new_id) => old_id == new_id
    }
  })

  kept_account =
    tx.keeps_rule("a card never moves to or from an account that's in use", keeps_account)
  proved require kept_account

  // A rule can't see whether a removed account had been used. main.stet covers that.
  lists_take_backs = cards.all_changes(before.cards, (_, old_card, new_card) => {
    card = new_card else return true
    previous = old_card else return card.take_backs.is_empty()
    card.take_backs == previous.take_backs or (is_head and is_take_back(previous, card, stamp))
  })

  kept_take_backs = tx.keeps_rule(
    "a take-back says which head librarian made it and when, and is never edited",
    lists_take_backs,
  )
  proved require kept_take_backs

  // This covers an account that's being made by its own holder. main.stet covers an invitation.
  has_card = tx.members.get(tx.user_id) is none or after.card_of(tx.user_id) is not none
  tx.guard_rule("whoever makes a change has a card", has_card)
}

// Whether a card has left its account, and lists one more take-back, which has this stamp.
fn is_take_back(earlier: Card, later: Card, stamp: Stamp) -> Bool {
  added = later.take_backs.last() else return false
  earlier.account_id is not none
    and later.account_id is none
    and added.stamp == stamp
    and later.take_backs[..later.take_backs.size - 1] == earlier.take_backs[..]
}

// ## Evidence

fn evidence_rules(before: State, after: State, edit tx: saved_state.Tx) {
  State { kinds, evidence, .. } = after
  is_staff = tx.role >= Role.staff.rank()
  today = calendar.today(tx.now)
  stamp = Stamp { account_id: tx.user_id, day: today }

  by_other_staff = evidence.all_changes(before.evidence, ((number, _), _, row) => {
    is_staff
      and before.is_someone_elses(number, tx.user_id)
      and (row is none or row?.owner == number)
  })

  kept_by_other_staff =
    tx.keeps_rule("only staff change evidence, and never on their own card", by_other_staff)
  proved require kept_by_other_staff

  is_on_record = evidence.all_changes(before.evidence, (_, old_row, new_row) => {
    row = new_row else return false
    reader = private_rows.read_as(row.owner)
    item = row.read(reader) else return false
    if old_row is some(earlier_row) {
      earlier_row.read(reader) is some(earlier) and is_withdrawal(earlier, item, stamp)
    } else {
      item.recorded == stamp and item.withdrawal is none
    }
  })

  kept_on_record =
    tx.keeps_rule("evidence says who recorded it and when, and can only be withdrawn", is_on_record)
  proved require kept_on_record

  is_acceptable = evidence.all_changes(before.evidence, (_, old_row, new_row) => {
    (none, some(row)) = (old_row, new_row) else return true
    row.read(private_rows.read_as(row.owner)) is some(item)
      and kinds.get(item.kind_id) is some(kind)
      and not kind.is_retired
      and expires_within_limits(item.expires, kind, today)
  })

  kept_acceptable = tx.keeps_rule(
    "new evidence is of a kind that's accepted, and within its expiry limits",
    is_acceptable,
  )
  proved require kept_acceptable

  // This isn't an invariant, since a card that was saved with more has to keep working.
  has_room = evidence.all_changes(before.evidence, ((number, _), old_row, _) => {
    old_row is not none or evidence.count_under(number) <= max_items
  })

  kept_room = tx.keeps_rule("evidence is only added to a card that has room for it", has_room)
  proved require kept_room
}

// Whether all that has happened to an item is that it's been withdrawn with this stamp.
fn is_withdrawal(earlier: Evidence, later: Evidence, stamp: Stamp) -> Bool {
  later.withdrawal?.stamp == stamp and earlier == Evidence { ..later, withdrawal: none }
}

// This counts the months by itself, so that it doesn't share a mistake with the desk's own check.
pub fn expires_within_limits(expires: time.Date?, kind: Kind, today: time.Date) -> Bool {
  if expires is some(day) and day < today { return false }
  most = kind.max_months else return true
  last = expires else return false
  months = (last.year - today.year) * 12 + last.month - today.month
  months < most or (months == most and last.day <= today.day)
}

// ## Loans

fn loan_rules(before: State, after: State, edit tx: saved_state.Tx) {
  State { loans, .. } = after
  is_staff = tx.role >= Role.staff.rank()
  today = calendar.today(tx.now)

  // A book that changes cards is returned from one and lent to the other, here and below.
  loans_by_other_staff = loans.all_changes(before.loans, (_, old_row, new_row) => {
    if old_row?.owner == new_row?.owner { return true }
    is_staff
      and (old_row is not some(earlier) or before.is_someone_elses(earlier.owner, tx.user_id))
      and (new_row is not some(later) or before.is_someone_elses(later.owner, tx.user_id))
  })

  kept_loans_by_other_staff = tx.keeps_rule(
    "only staff lend or return a book, and never on their own card",
    loans_by_other_staff,
  )
  proved require kept_loans_by_other_staff

  // This isn't an invariant, since a card that drops keeps its books.
  is_within_limit = loans.all_changes(before.loans, (_, _, new_row) => {
    row = new_row else return true
    card = before.cards.get(row.owner) else return false
    folder = access.read_folder(before, card, private_rows.read_as(row.owner))
    after.books_out(row.owner) <= borrowing_limit(before, folder, today)
  })

  kept_within_limit = tx.keeps_rule(
    "a book is only lent or renewed if that leaves the card within its limit",
    is_within_limit,
  )
  proved require kept_within_limit

  starts_afresh = loans.all_changes(before.loans, (barcode, old_row, new_row) => {
    row = new_row else return true
    if old_row?.owner == row.owner { return true }
    barcodes.is_barcode(barcode)
      and row.read(private_rows.read_as(row.owner)) is some(loan)
      and time.days_between(today, loan.due) == 21
      and loan.renewals_left == 2
  })

  kept_afresh = tx.keeps_rule("a new loan has a barcode, 21 days and two renewals", starts_afresh)
  proved require kept_afresh

  is_only_renewed = loans.all_changes(before.loans, (_, old_row, new_row) => {
    (some(earlier_row), some(row)) = (old_row, new_row) else return true
    if earlier_row.owner != row.owner { return true }
    reader = private_rows.read_as(row.owner)
    (some(earlier), some(loan)) = (earlier_row.read(reader), row.read(reader)) else return false
    is_holder = before.cards.get(row.owner)?.account_id == tx.user_id
    is_renewal(earlier, loan, today) and if is_holder { today <= earlier.due } else { is_staff }
  })

  kept_renewed = tx.keeps_rule(
    "a loan only changes by a renewal, which other staff make, or its holder if it isn't overdue",
    is_only_renewed,
  )
  proved require kept_renewed
}

// Whether all that has happened to a loan is that it has used a renewal, to be due later.
fn is_renewal(earlier: Loan, later: Loan, today: time.Date) -> Bool {
  (later.id, later.title) == (earlier.id, earlier.title)
    and earlier.due < later.due
    and time.days_between(today, later.due) == 21
    and earlier.renewals_left > 0
    and later.renewals_left == earlier.renewals_left - 1
}
