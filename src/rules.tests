// These tests break each rule on purpose. The mutations never do, so nothing else would notice if
// one were weakened.

import system
import server/password_reset
import ../share/ladder { level }

const a_day = time.Date { year: 2027, month: 3, day: 1 }

// It's 00:30 on that day in Cape Town, and still February in UTC.
fn after_midnight() -> Moment { a_day.start_of_day() - 90m }

const day_before = time.Date { year: 2027, month: 2, day: 28 }

fn card_for(account_id: Text?) -> Card { Card { name: "Someone", account_id, issued: a_day } }

fn letter_kind() -> Kind { Kind { name: "Letter", hint: "", max_months: none } }

fn letter_by(account_id: Str) -> Evidence {
  recorded = Stamp { account_id, day: a_day }
  Evidence { kind_id: "letter", source: "Church", source_key: "church", expires: none, recorded }
}

fn withdrawn_by(account_id: Str) -> Evidence {
  withdrawal = Withdrawal { stamp: Stamp { account_id, day: a_day }, reason: "A mistake" }
  Evidence { ..letter_by("sam"), withdrawal }
}

fn put_evidence(edit db: State, number: Str, id: Int, item: Evidence) {
  db.evidence.put((number, id), Private(number, item))
}

// Ann is a member and Sam is on the staff. Each one's card number is their name.
fn sample_state() -> State {
  var sample = State { ladder: ladder_asking_for("letter") }
  for name in ["ann", "sam"] { sample.cards.insert(name, card_for(name)) }
  sample.cards.insert("walk-in", card_for(none))
  sample.kinds.insert("letter", letter_kind())
  sample.kinds.insert("affidavit", Kind { name: "Affidavit", hint: "", max_months: 6 })
  sample.kinds.insert("payslip", Kind { ..letter_kind(), name: "Payslip", is_retired: true })
  put_evidence(edit sample, "ann", 1, letter_by("sam"))
  put_evidence(edit sample, "ann", 2, withdrawn_by("sam"))
  sample.merged_sources.insert("chapel", "church")
  sample
}

fn tx_for(user_id: Str, role: Role) -> saved_state.Tx {
  saved_state.fake_tx(user_id, after_midnight(), role.rank())
}

// Whether the rules let this transaction make that edit.
fn passes_rules(before: State, take tx: saved_state.Tx, make_edit: fn(edit State)) -> Bool {
  var after = copy before
  make_edit(edit after)
  saved_state.run_rules(before, after, edit tx)
  tx.broken_rule is none
}

fn is_allowed(user_id: Str, role: Role, make_edit: fn(edit State)) -> Bool {
  passes_rules(sample_state(), tx_for(user_id, role), make_edit)
}

test "only staff issue a card, apart from the one that someone gets by joining" {
  expect is_allowed("bo", :member, db => db.cards.put("new", card_for("bo")))
  expect is_allowed("sam", :staff, db => db.cards.put("new", card_for(none)))
  expect not is_allowed("bo", :member, db => db.cards.put("new", card_for(none)))
  expect not is_allowed("bo", :member, db => db.cards.put("new", card_for("cy")))
}

test "a card is never removed, and only other staff change it" {
  renamed = Card { ..card_for("ann"), name: "Another" }
  expect is_allowed("sam", :staff, db => db.cards.put("ann", renamed))
  expect not is_allowed(each("ann", "bo"), :member, db => db.cards.put("ann", renamed))
  expect not is_allowed("ann", :head_librarian, db => db.cards.put("ann", renamed))
  expect not is_allowed("sam", :staff, db => db.cards.put("sam", card_for(none)))
  expect not is_allowed("sam", :staff, db => db.cards.remove("ann"))
}

test "a card has the day that it was issued in Cape Town" {
  backdated = Card { ..card_for(none), issued: day_before }
  expect not is_allowed("sam", :staff, db => db.cards.put(each("new", "walk-in"), backdated))
}

test "a kind of evidence is never removed, and only the head librarian changes it" {
  changed = Kind { ..letter_kind(), name: "Note" }
  id = each("letter", "new")
  expect is_allowed("hope", :head_librarian, db => db.kinds.put(id, changed))
  expect not is_allowed("sam", each(:member, :staff), db => db.kinds.put(id, changed))
  expect not is_allowed("hope", :head_librarian, db => db.kinds.remove("letter"))
}

fn ladder_asking_for(kind: Text) -> Ladder {
  Ladder { levels: [level("Basic", 2, []), level("Community", 5, [[kind]])] }
}

test "only the head librarian changes the levels" {
  expect is_allowed("hope", :head_librarian, db => { db.ladder = only_basic() })
  expect not is_allowed("sam", each(:member, :staff), db => { db.ladder = only_basic() })
}

test "a kind or a level is never given another's name" {
  kind = Kind { ..letter_kind(), name: " AFFIDAVIT" }
  expect not is_allowed("hope", :head_librarian, db => db.kinds.put(each("letter", "new"), kind))

  twins = Ladder { levels: [level("Basic", 2, []), level("basic ", 5, [["letter"]])] }
  expect not is_allowed("hope", :head_librarian, db => { db.ladder = twins })
}

test "no level asks for evidence that the desk doesn't accept" {
  retired = Kind { ..letter_kind(), is_retired: true }
  expect not is_allowed("hope", :head_librarian, db => db.kinds.put("letter", retired))
  expect not is_allowed("hope", :head_librarian, db => { db.ladder = ladder_asking_for("note") })
  expect is_allowed("hope", :head_librarian, db => db.kinds.put("note", Kind {
    ..retired,
    name: "Note",
  }))
}

test "only staff change evidence, and never on their own card" {
  expect is_allowed(
    "sam",
    :staff,
    db => put_evidence(edit db, each("ann", "walk-in"), 3, letter_by("sam")),
  )
  expect not is_allowed("sam", :member, db => put_evidence(edit db, "ann", 3, letter_by("sam")))
  expect not is_allowed(
    "sam",
    :head_librarian,
    db => put_evidence(edit db, "sam", 1, letter_by("sam")),
  )
  expect not is_allowed("ann", :staff, db => put_evidence(edit db, "ann", 1, withdrawn_by("ann")))
  expect not is_allowed("sam", :staff, db => put_evidence(edit db, "nobody", 1, letter_by("sam")))
  expect not is_allowed(
    "sam",
    :staff,
    db => db.evidence.put(("ann", 3), Private("sam", letter_by("sam"))),
  )
}

test "evidence names who recorded it, and can only be withdrawn" {
  expect is_allowed("tia", :staff, db => put_evidence(edit db, "ann", 1, withdrawn_by("tia")))
  expect not is_allowed("tia", :staff, db => put_evidence(edit db, "ann", 1, withdrawn_by("sam")))
  expect not is_allowed("tia", :staff, db => put_evidence(edit db, "ann", 3, letter_by("sam")))
  expect not is_allowed("tia", :staff, db => put_evidence(edit db, "ann", 2, withdrawn_by("tia")))
  expect not is_allowed("sam", :staff, db => put_evidence(edit db, "ann", 2, letter_by("sam")))
  expect not is_allowed("sam", :staff, db => db.evidence.remove(("ann", 1)))

  edited = Evidence { ..each(letter_by("sam"), withdrawn_by("sam")), source_key: "clinic" }
  expect not is_allowed("sam", :staff, db => put_evidence(edit db, "ann", 1, edited))
}

test "evidence is recorded and withdrawn on the day that it is in Cape Town" {
  stamp = Stamp { account_id: "sam", day: day_before }
  recorded = Evidence { ..letter_by("sam"), recorded: stamp }
  expect not is_allowed("sam", :staff, db => put_evidence(edit db, "ann", 3, recorded))
  withdrawn = Evidence { ..letter_by("sam"), withdrawal: Withdrawal { stamp, reason: "A mistake" } }
  expect not is_allowed("sam", :staff, db => put_evidence(edit db, "ann", 1, withdrawn))
}

test "new evidence is of a kind that's accepted" {
  item = Evidence { ..letter_by("sam"), kind_id: each("payslip", "horoscope") }
  expect not is_allowed("sam", :staff, db => put_evidence(edit db, "ann", 3, item))
}

// Whether Sam may save this under that id, on a card that has so many items.
fn may_save_among(count: Int, id: Int, item: Evidence) -> Bool {
  var before = sample_state()
  for earlier in 1..=count {
    put_evidence(edit before, "walk-in", earlier, letter_by("sam"))
  }

  passes_rules(before, tx_for("sam", :staff), db => put_evidence(edit db, "walk-in", id, item))
}

test "evidence is only added to a card that has room, and can be withdrawn from any" {
  expect may_save_among(1999, 2000, letter_by("sam"))
  expect not may_save_among(2000, each(0, 2001), letter_by("sam"))
  expect may_save_among(2001, 2001, withdrawn_by("sam"))
}

fn may_record(kind_id: Text, expires: Str) -> Bool {
  item = Evidence { ..letter_by("sam"), kind_id, expires: time.Date.parse(expires) }
  is_allowed("sam", :staff, db => put_evidence(edit db, "ann", 3, item))
}

test may_record {
  "letter", "2027-02-28"    => false
  "letter", "2027-03-01"    => true
  "letter", "9999-12-31"    => true
  "letter", ""              => true
  "affidavit", "2027-02-28" => false
  "affidavit", "2027-08-31" => true
  "affidavit", "2027-09-01" => true
  "affidavit", "2027-09-02" => false
  "affidavit", "2027-10-01" => false
  "affidavit", "2028-03-01" => false
  "affidavit", ""           => false
}

test "evidence is counted under its own source's key" {
  (source, source_key) = each(("Church", "Church"), ("Church", "clinic"), ("?", ""))
  item = Evidence { ..letter_by("sam"), source, source_key }
  expect not is_allowed("sam", :staff, db => put_evidence(edit db, "ann", 3, item))
}

test "only the head librarian says which sources are one" {
  expect is_allowed("hope", :head_librarian, db => db.merged_sources.remove("chapel"))
  expect not is_allowed("sam", :staff, db => db.merged_sources.remove("chapel"))
  expect not is_allowed("sam", :staff, db => db.merged_sources.put("parish", "church"))
}

test "a source is only merged into one that stands by itself" {
  expect is_allowed("hope", :head_librarian, db => db.merged_sources.put("parish", "church"))
  expect not is_allowed("hope", :head_librarian, db => db.merged_sources.put("parish", "chapel"))
  expect not is_allowed("hope", :head_librarian, db => db.merged_sources.put("church", "parish"))
}

test "a card never moves to an account that's in use" {
  expect not is_allowed("sam", :staff, db => db.cards.put(each("ann", "walk-in"), card_for("tia")))
}

fn take_back_by(account_id: Str, day: time.Date = a_day) -> TakeBack {
  TakeBack { stamp: Stamp { account_id, day }, reason: "Wrong address" }
}

// Whether Hope may save this on a card that Tia once took back, and that then had the account
// `from`.
fn may_list(role: Role, from: Text?, to: Text?, take_backs: List<TakeBack>) -> Bool {
  var before = sample_state()
  before.cards.insert("gogo", Card { ..card_for(from), take_backs: [take_back_by("tia")] })
  card = Card { ..card_for(to), take_backs }
  passes_rules(before, tx_for("hope", role), db => db.cards.put("gogo", card))
}

test "only a head librarian lists a take-back, as the card leaves its account" {
  both = [take_back_by("tia"), take_back_by("hope")]
  expect may_list(:head_librarian, "typo", none, both)
  expect not may_list(each(:member, :staff), "typo", none, both)
  expect not may_list(:head_librarian, "typo", "typo", both)
  expect not may_list(:head_librarian, none, none, both)

  issued = Card { ..card_for(none), take_backs: [take_back_by("hope")] }
  expect not is_allowed("hope", :head_librarian, db => db.cards.put("new", issued))
}

test "a take-back says who made it and when, and is never edited" {
  (first, second) = (take_back_by("tia"), take_back_by("hope"))
  reworded = TakeBack { ..first, reason: "Lost" }
  wrong: List<List<TakeBack>> = [
    [],
    [second],
    [reworded],
    [reworded, second],
    [second, first],
    [first, first],
    [first, second, second],
    [first, take_back_by("hope", day: day_before)],
  ]

  for take_backs in wrong {
    expect not may_list(:head_librarian, "typo", none, take_backs)
  }
}

test "only the head librarian gives out roles" {
  (giver, given) =
    (each(Role.member, :staff, :head_librarian), each(Role.member, :staff, :head_librarian))
  var tx = tx_for("sam", giver)
  member = members.add_account(edit tx, "bo", members.no_password(), database)
  members.set_role(edit tx, member.id, given.rank(), members.allowed_by_app(), database)
  expect passes_rules(sample_state(), tx, _ => {}) == (giver is :head_librarian or given is :member)
}

test "whoever joins has to get a card" {
  has_card = each(true, false)
  var tx = tx_for("", :member)
  member = members.add_account(edit tx, "bo", members.no_password(), database)
  saved_state.act_as(edit tx, member.id)
  allowed = passes_rules(sample_state(), tx, db => {
    if has_card { _ = db.issue_card(card_for(member.id)) }
  })

  expect allowed == has_card
}

// Who a card belongs to. `removed` is an account that's no longer there.
type Owner = nobody | in_use | disabled | invited | removed

fn account_for(edit tx: saved_state.Tx, owner: Owner, email: Str) -> Text? {
  permission = members.allowed_by_app()
  match owner {
    :nobody => none
    :removed => "removed {email}"
    :invited => password_reset.invite(edit tx, email, permission, database).id
    :in_use | :disabled => {
      password = members.hash_password("a-password", database)
      member = members.add_account(edit tx, email, password, database)
      if owner is :disabled { members.disable(edit tx, member.id, permission, database) }
      member.id
    }
  }
}

fn may_move_card(from: Owner, to: Owner) -> Bool {
  var before = sample_state(), tx = tx_for("sam", :head_librarian)
  before.cards.insert("moved", card_for(account_for(edit tx, from, "from@example.com")))
  moved = card_for(account_for(edit tx, to, "to@example.com"))
  passes_rules(before, tx, db => db.cards.put("moved", moved))
}

test "a card only moves to a new invitation from the desk, or back once that's withdrawn"
    with Fs, Disk, FileInfo, FileControl = system.FakeDisk.new() {
  // Hashing a password needs a store, though nothing is saved in it.
  with saved_state.Store = database.open(store_options) {
    allowed = Owner.all.flat_map(from => {
      Owner.all.filter(to => may_move_card(from, to)).map(to => (from, to))
    })

    expect allowed == [(:nobody, :nobody), (:nobody, :invited), (:removed, :nobody)]
  }
}

// ## Loans

fn march(day: Int) -> time.Date { time.Date { year: 2027, month: 3, day } }

fn new_loan() -> Loan {
  Loan { id: "first", title: "", due: march(22), renewals_left: 2 }
}

fn put_loan(edit db: State, number: Str, barcode: Str, loan: Loan = new_loan()) {
  db.loans.put(barcode, Private(number, loan))
}

// As `is_allowed`, but Ann and Sam each have this loan, under the barcodes ANN and SAM.
fn is_allowed_with(loan: Loan, user_id: Str, role: Role, make_edit: fn(edit State)) -> Bool {
  var before = sample_state()
  for name in ["ann", "sam"] { put_loan(edit before, name, name.upper_ascii(), loan: loan) }
  passes_rules(before, tx_for(user_id, role), make_edit)
}

test "only staff lend a book, and never to their own card" {
  expect is_allowed("sam", :staff, db => put_loan(edit db, each("ann", "walk-in"), "B1"))
  expect not is_allowed(each("ann", "sam"), :member, db => put_loan(edit db, "ann", "B1"))
  expect not is_allowed("sam", :head_librarian, db => put_loan(edit db, "sam", "B1"))
  expect not is_allowed("sam", :staff, db => put_loan(edit db, "nobody", "B1"))
}

test "only staff return a book, and never their own" {
  expect is_allowed_with(new_loan(), "sam", :staff, db => db.loans.remove("ANN"))
  expect not is_allowed_with(new_loan(), each("ann", "sam"), :member, db => db.loans.remove("ANN"))
  expect not is_allowed_with(new_loan(), "sam", :head_librarian, db => db.loans.remove("SAM"))
  expect not is_allowed_with(new_loan(), "sam", :staff, db => put_loan(edit db, "ann", "SAM"))
}

test "only staff pass a book on, and never from or to their own card" {
  expect is_allowed_with(new_loan(), "sam", :staff, db => put_loan(edit db, "walk-in", "ANN"))
  for (user_id, role, to) in [
    ("ann", Role.member, "walk-in"),
    ("sam", :member, "walk-in"),
    ("sam", :member, "sam"),
    ("ann", :head_librarian, "walk-in"),
    ("sam", :head_librarian, "sam"),
    ("sam", :staff, "nobody"),
  ] {
    expect not is_allowed_with(new_loan(), user_id, role, db => put_loan(edit db, to, "ANN"))
  }
}

test "a book that's passed on starts afresh, and needs room on its new card" {
  renewed = Loan { ..new_loan(), due: march(10), renewals_left: 1 }
  for kept in [Loan { ..new_loan(), due: march(10) }, Loan { ..new_loan(), renewals_left: 1 }] {
    expect not is_allowed_with(
      renewed,
      "sam",
      :staff,
      db => put_loan(edit db, "walk-in", "ANN", loan: kept),
    )
  }

  already_out = each(1, 2)
  allowed = is_allowed_with(renewed, "sam", :staff, db => {
    for n in 0..already_out { put_loan(edit db, "walk-in", "B{n}") }
    put_loan(edit db, "walk-in", "ANN")
  })

  expect allowed == (already_out == 1)
}

fn may_lend(number: Text, count: Int) -> Bool {
  is_allowed("sam", :staff, db => {
    for n in 0..count { put_loan(edit db, number, "B{n}") }
  })
}

// Ann's letter earns a limit of 5, and the basic card has 2.
test may_lend {
  "walk-in", 2 => true
  "walk-in", 3 => false
  "ann", 5     => true
  "ann", 6     => false
}

test "a new loan has a barcode, 21 days and two renewals" {
  expect not is_allowed("sam", :staff, db => put_loan(edit db, "ann", each("b1", " B1", "")))
  loan = each(
    Loan { ..new_loan(), due: march(21) },
    Loan { ..new_loan(), due: march(23) },
    Loan { ..new_loan(), renewals_left: 1 },
    Loan { ..new_loan(), renewals_left: 3 },
  )
  expect not is_allowed("sam", :staff, db => put_loan(edit db, "ann", "B1", loan: loan))
}

// Whether they may renew Ann's book, which was due on that day.
fn may_renew(user_id: Text, role: Role, due: Str) -> Bool {
  loan = Loan { ..new_loan(), due: time.Date.parse(due) else never }
  renewed = Loan { ..new_loan(), renewals_left: 1 }
  is_allowed_with(loan, user_id, role, db => put_loan(edit db, "ann", "ANN", loan: renewed))
}

test may_renew {
  "ann", :member, "2027-03-01"         => true
  "ann", :member, "2027-02-28"         => false
  "ann", :head_librarian, "2027-02-28" => false
  "sam", :staff, "2027-02-28"          => true
  "sam", :member, "2027-03-01"         => false
  "sam", :staff, "2027-03-21"          => true
  "sam", :staff, "2027-03-22"          => false
  "sam", :staff, "2027-03-23"          => false
}

test "a renewal uses one that's left, gives 21 days and changes nothing else" {
  (loan, renewed) = (Loan { ..new_loan(), due: march(10) }, Loan { ..new_loan(), renewals_left: 1 })
  (earlier, later) = each(
    (copy loan, new_loan()),
    (copy loan, Loan { ..renewed, due: march(23) }),
    (copy loan, Loan { ..renewed, id: "second" }),
    (copy loan, Loan { ..renewed, title: "Maru" }),
    (Loan { ..loan, renewals_left: 0 }, Loan { ..renewed, renewals_left: -1 }),
  )
  expect not is_allowed_with(
    earlier,
    "sam",
    :staff,
    db => put_loan(edit db, "ann", "ANN", loan: later),
  )
}

test "a card that's over its limit can return a book, and can't renew one" {
  var before = sample_state()
  for n in 0..4 {
    put_loan(edit before, "walk-in", "B{n}", loan: Loan { ..new_loan(), due: a_day })
  }

  is_returned = each(true, false)
  allowed = passes_rules(before, tx_for("sam", :staff), db => {
    put_loan(edit db, "walk-in", "B0", loan: Loan { ..new_loan(), renewals_left: 1 })
    if is_returned { db.loans.remove("B0") }
  })

  expect allowed == is_returned
}

test "loans never change along with a card, or with anything that decides its level" {
  (other_change, is_returned) = (each(0..4), each(false, true))
  allowed = is_allowed_with(new_loan(), "hope", :head_librarian, db => {
    if is_returned { db.loans.remove("ANN") }
    match other_change {
      0 => db.ladder = only_basic()
      1 => db.cards.put("ann", card_for(none))
      2 => put_evidence(edit db, "ann", 1, withdrawn_by("hope"))
      else => db.merged_sources.remove("chapel")
    }
  })

  expect allowed == not is_returned
}
