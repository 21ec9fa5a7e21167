// Runs generated days at the desk against a plain model that's written from SPEC.md and NOTES.md.
// It shares no code with the server, and covers what the proofs leave out: spellings, previews and
// totals.
import time
import extra/data_table { Query }
import server/scenarios { TestClient, kill, start, wait }
import ../share/loan_codes
import ./cards { Room }
import ./desk
import ./evidence { NewEvidence }
import ./helpers/card_setup { head_with_levels, number_of }
import ./helpers/lending { loan_id }
import ./helpers/users { joined, put_online, signed_in }
import ./holders
import ./impact
import ./loans { Fate, Followed }
import ./main { play }
import ./sources

type Who = ann | bo
type Paper = letter | school | identity | bill
type Small = Int where 0 <= it <= 2

// Each row is one source.
const spellings: [[Str; 3]; 3] = [
  ["St Mary's", " st marys", "ST. MARY’S"],
  ["Ward 18", "ward-18", "WARD18"],
  ["Môreson", "Moreson", "môre son "],
]

const keys: [Str; 3] = ["stmarys", "ward18", "moreson"]

data Brought { who: Who, paper: Paper, source: Small, spelling: Small, days: Small }

type Step =
  | record(Brought)
  | withdraw(Who, Small)
  | merge(Small, Small)
  | separate(Small)
  | take_back(Who)
  | next_day
  | restart

type Steps = List<Step> where it.size <= 16

// Days are counted from the scene's first.
data Entry { who: Who, paper: Paper, source: Int, last_day: Int, is_withdrawn: Bool = false }

data Out { book: Int, who: Who, due: Int, renewed: Int = 0 }

// A refused scan's button, on that person's screen. Only `loan_id` comes from the server.
data Button { book: Int, who: Who, loan_id: Text, has_loan_ended: Bool = false }

// `groups` gives each source a number, which is the same for those that count as one.
data Model {
  entries: List<Entry> = [],
  groups: List<Int> = [0, 1, 2],
  take_backs: List<(Who, Int)> = [],  // Each has its day.
  out: List<Out> = [],
  buttons: List<Button> = [],
  today: Int = 0,
}

fn date_of(day: Int) -> time.Date {
  time.Date { year: 2027, month: 3, day: 1 }.plus_days(day) else never
}

fn Model.count(self, who: Who, paper: Paper, day: Int) -> Int {
  valid = @entries.filter(
    it => it.who == who and it.paper == paper and not it.is_withdrawn and it.last_day >= day
  )
  Set.of(valid.map(it => @groups[it.source])).size
}

// The suggested levels, written out by hand for these four kinds.
fn Model.short_of(self, who: Who, rank: Int, day: Int) -> Int {
  letters = max(0, 2 - @count(who, :letter, day))
  school = max(0, 1 - @count(who, :school, day))
  identity = max(0, 1 - @count(who, :identity, day))
  bill = max(0, 1 - @count(who, :bill, day))
  if rank == 1 {
    min(letters, school)
  } else {
    min(letters + min(school, identity), identity + bill)
  }
}

fn Model.rank(self, who: Who, day: Int) -> Int {
  [2, 1].first_where(rank => @short_of(who, rank, day) == 0) else 0
}

fn Model.last_day(self, who: Who) -> time.Date? {
  for day in @today..=@today + 2 {
    if @rank(who, day + 1) < @rank(who, @today) { return date_of(day) }
  }

  none
}

fn record(edit model: Model, head: TestClient, number: Str, brought: Brought) {
  Brought { who, paper, source, spelling, days } = brought
  (before, today) = (copy model, model.today)
  item = NewEvidence {
    kind_id: paper.name,
    source: spellings[source][spelling],
    expires: date_of(today + days),
  }

  effect = head.send(Server.evidence.preview(number, item)) else panic("it's acceptable")
  head.send(Server.evidence.record(number, item))
  model.entries.push(Entry { who, paper, source, last_day: today + days })

  rank = model.rank(who, today)
  if rank > before.rank(who, today) {
    expect effect is :rises(level) and level.rank == rank
  } else if model.last_day(who) != before.last_day(who) {
    expect effect == :lasts_longer(model.last_day(who))
  } else if model.count(who, paper, today) == before.count(who, paper, today) {
    expect effect is :repeats
  } else if rank < 2
      and model.short_of(who, rank + 1, today) < before.short_of(who, rank + 1, today) {
    expect effect is :gets_closer(_, needed) and needed == model.short_of(who, rank + 1, today)
  } else {
    expect effect is :no_change
  }
}

fn take_step(
  edit model: Model,
  head: TestClient,
  edit holders: List<TestClient>,
  numbers: [Text],
  step: Step,
) {
  match step {
    :record(brought) => record(edit model, head, numbers[Int(brought.who)], brought)
    :withdraw(who, at) => {
      withdrawing = Server.evidence.withdraw(numbers[Int(who)], at + 1, "A mistake")
      var seen = 0, may = false
      for edit entry in model.entries {
        if entry.who != who { continue }
        if seen == at { may = not replace(edit entry.is_withdrawn, true) }
        seen += 1
      }

      expect (head.post_call(withdrawing).status() == 200) == may
    }
    :merge(source, into) => {
      may = source != into
        and model.groups.count(it => it == model.groups[source]) == 1
        and [source, into].all(it => model.entries.any(e => e.source == it))
      expect (head.post_call(Server.sources.merge(keys[source], keys[into])).status() == 200) == may
      if may { model.groups[source] = model.groups[into] }
    }
    :separate(source) => {
      head.send(Server.sources.separate(keys[source]))
      model.groups[source] = source
    }
    :take_back(who) => {
      number = numbers[Int(who)]
      head.send(
        Server.holders.take_back(number, head.send(Server.holders.account(number)).id, "Lost")
      )
      expect holders[Int(who)].send(Server.cards.mine()) fails e and e.kind is :signed_out
      model.take_backs.push((who, model.today))
      holders[Int(who)] = put_online(head, number, "{who.name}-{model.take_backs.size}")
    }
    :next_day => {
      wait(24h)
      model.today += 1
    }
    :restart => {
      kill()
      start([])
    }
  }
}

fn compare(model: Model, head: TestClient, holders: [TestClient]) {
  today = model.today
  for who in Who.all {
    (card, rank) = (holders[Int(who)].send(Server.cards.mine()), model.rank(who, today))
    expect card.level.rank == rank and card.drop?.last_day == model.last_day(who)
    expect card.next?.fewest
      == if rank < 2 { some(model.short_of(who, rank + 1, today)) } else { none }
    expect card.take_backs.map(it => it.by.day)
      == model.take_backs.filter(it => it.0 == who).map(it => date_of(it.1))
    expect card.evidence.size == model.entries.count(it => it.who == who)
    expect card.evidence.count(it => it.status is :counts)
      == Paper.all.sum(paper => model.count(who, paper, today))
  }

  // The head librarian has a basic card too.
  ranks = [0] + Who.all.map(who => model.rank(who, today))
  roll = head.send(Server.desk.roll(Query {}))
  expect roll.totals.map(it => it.cards) == [0, 1, 2].map(rank => ranks.count(it => it == rank))
  expect roll.dropping_soon == Who.all.count(who => model.last_day(who) is not none)
  expect head.send(Server.impact.of_removing("full")).lose == ranks.count(it => it == 2)
  for source in head.send(Server.sources.list()) {
    expect source.cards == Who.all.count(who => {
      model.entries.any(
        it => it.who == who and keys[it.source] == source.key and not it.is_withdrawn
      )
    })
  }
}

test "the desk agrees with a plain model" (first: [Brought; 6], steps: Steps) with scenarios {
  set_time_limit(2m)
  play(() => {
    head = head_with_levels()
    var holders: List<TestClient> = [joined("ann"), joined("bo")]
    numbers = holders.map(holder => number_of(holder))
    var model = Model {}
    for step in first.map(it => Step.record(it)) + steps {
      take_step(edit model, head, edit holders, numbers, step)
      compare(model, head, holders)
    }
  })
}

// ## Loans

type Book = Int where 0 <= it <= 4
type Gap = Int where 1 <= it <= 22

type LoanStep =
  | lend(Who, Book)
  | press(Small)  // One of the latest buttons. They're all kept, to be pressed when they're stale.
  | scan_back(Book)
  | renew(Book, by: Who?)  // It's by the desk if that's none.
  | days_pass(Gap)
  | other(Step)

fn Model.limit(self, who: Who) -> Int { [2, 5, 10][@rank(who, @today)] }

fn Model.out_to(self, who: Who) -> List<Out> { @out.filter(it => it.who == who) }

// Each take-back puts the card online again, under a new name.
fn Model.login_of(self, who: Who) -> Text {
  last = @take_backs.find_last_where(it => it.0 == who) else return who.name
  "{who.name}-{last + 1}"
}

fn Model.end_loan(edit self, at: Int) -> Out {
  loan = @out.remove(at)
  for edit button in @buttons {
    if button.book == loan.book { button.has_loan_ended = true }
  }

  loan
}

fn Model.fate_of(self, button: Button) -> Fate {
  if not button.has_loan_ended { return :still_out }
  loan = @out.first_where(it => it.book == button.book and it.who == button.who) else return :ended
  :here(date_of(loan.due))
}

fn take_loan_step(
  edit model: Model,
  edit head: TestClient,
  edit holders: List<TestClient>,
  numbers: [Text],
  step: LoanStep,
) {
  today = model.today
  match step {
    :lend(who, book) => {
      was_out = model.out.any(it => it.book == book)
      may = not was_out and model.out_to(who).size < model.limit(who)
      lending = Server.loans.lend(numbers[Int(who)], " b{book}", "")
      reply = head.post_call(lending)
      expect reply.status() == if may { 200 } else { 400 }
      if may { model.out.push(Out { book, who, due: today + 21 }) }
      is_elsewhere = model.out.any(it => it.book == book and it.who != who)
      expect reply.contains(`"code":"`) == was_out
      if was_out {
        named = loan_codes.loan_in(reply.text_at("code")) else panic("it names the loan")
        expect named.may_pass_on == is_elsewhere
        if is_elsewhere { model.buttons.push(Button { book, who, loan_id: named.id }) }
      }
    }
    :press(back) => {
      Button { book, who, loan_id: id, has_loan_ended } =
        model.buttons.reversed().get(back) else return
      passing = Server.loans.lend_instead(numbers[Int(who)], " b{book}", "", id)
      if has_loan_ended or model.out_to(who).size >= model.limit(who) {
        reply = head.post_call(passing)
        expect reply.status() == if has_loan_ended { 404 } else { 400 }
        expect reply.contains("on this card, and due on")
          == model.out_to(who).any(it => it.book == book)
        return
      }

      at = model.out.find_where(it => it.book == book) else panic("its loan hasn't ended")
      (loan, told) = (model.end_loan(at), head.send(passing))
      expect (told.due, told.returned.name, told.returned.was_late)
        == (date_of(today + 21), loan.who.name, today > loan.due)
      model.out.push(Out { book, who, due: today + 21 })
    }
    :scan_back(book) => {
      returning = Server.loans.return_scanned("b{book} ")
      at = model.out.find_where(it => it.book == book) else {
        expect head.post_call(returning).status() == 400
        return
      }

      (loan, told) = (model.end_loan(at), head.send(returning))
      expect (told.name, told.was_late) == (loan.who.name, today > loan.due)
    }
    :renew(book, by) => {
      at = model.out.find_where(it => it.book == book) else return
      loan = copy model.out[at]
      may = loan.renewed < 2
        and today + 21 > loan.due
        and model.out_to(loan.who).size <= model.limit(loan.who)
        and (by is none or (by == loan.who and today <= loan.due))
      id = loan_id(head, numbers[Int(loan.who)], "B{book}")
      client = if by is some(who) { copy holders[Int(who)] } else { copy head }
      expect (client.post_call(Server.loans.renew("B{book}", id)).status() == 200) == may
      if may {
        model.out[at] = Out { ..loan, due: today + 21, renewed: loan.renewed + 1 }
      }
    }
    :days_pass(days) => {
      wait(24h * days)
      model.today += days

      // A session only lasts 30 days.
      head = signed_in("admin")
      holders = Who.all.map(who => signed_in(model.login_of(who)))
    }
    :other(inner) => take_step(edit model, head, edit holders, numbers, inner)
  }
}

fn compare_loans(model: Model, head: TestClient, holders: [TestClient]) {
  today = model.today
  roll = head.send(Server.desk.roll(Query {}))
  for who in Who.all {
    (card, out) = (holders[Int(who)].send(Server.cards.mine()), model.out_to(who))
    expect card.loans.map(it => (Text(it.barcode), it.due, it.renewals_left, it.is_overdue))
      == out
        .sorted_by(it => (it.due, it.book))
        .map(it => (Text("B{it.book}"), date_of(it.due), 2 - it.renewed, today > it.due))
    spare = model.limit(who) - out.size
    expect card.room == if spare > 0 { Room.may_borrow(spare) } else { :must_return(1 - spare) }
    row = roll.page.rows.first_where(it => it.number == card.number) else panic("it's listed")
    expect (row.books_out, row.books_overdue) == (out.size, out.count(it => today > it.due))
  }

  expect (roll.books_out, roll.books_overdue)
    == (model.out.size, model.out.count(it => today > it.due))

  for who in Who.all {
    buttons = model.buttons.filter(it => it.who == who)
    followed = buttons.map(it => Followed { barcode: "B{it.book}", loan_id: it.loan_id })
    expect head.send(Server.loans.fates_of(number_of(holders[Int(who)]), followed))
      == buttons.map(it => model.fate_of(it))
  }

  // Nobody borrows more than five here, so only those who'd be left with Basic can go over.
  expect head.send(Server.impact.of_removing("community")).go_over
    == Who.all.count(who => model.rank(who, today) == 1 and model.out_to(who).size > 2)
}

type LoanSteps = List<LoanStep> where it.size <= 16

test "lending agrees with a plain model" (first: [Brought; 3], lent: [Who; 4], steps: LoanSteps)
    with scenarios {
  set_time_limit(2m)
  play(() => {
    var head = head_with_levels(), model = Model {}
    var holders: List<TestClient> = [joined("ann"), joined("bo")]
    numbers = holders.map(holder => number_of(holder))
    var opening = first.map(it => LoanStep.other(:record(it)))
    for book, who in lent { opening.push(:lend(who, book)) }

    // Each book is then scanned for the other person, so that there are buttons to press.
    for book, who in lent { opening.push(:lend(Who.all[1 - Int(who)], book)) }
    for step in opening + steps {
      take_loan_step(edit model, edit head, edit holders, numbers, step)
      compare(model, head, holders)
      compare_loans(model, head, holders)
    }
  })
}
