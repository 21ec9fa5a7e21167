// Scans and presses that are still waiting when the clerk moves to another screen.
import test_tabs { BrowserTab, css }
import server/scenarios { wait }
import ./evidence
import ./helpers/card_setup { brought, number_of, report_on }
import ./helpers/lending { Library, lend_all, library, loans_on }
import ./helpers/tabs { answers, scan }
import ./loans
import ./main { play }

const ten: [Str] = ["K1", "K2", "K3", "K4", "K5", "K6", "K7", "K8", "K9", "K10"]

test "returns that are waiting on Desk come before a loan on the next screen"
    with scenarios, test_tabs {
  play(() => {
    Library { sam, ann, gogo, .. } = library()
    for kind in ["identity", "bill"] {
      sam.send(Server.evidence.record(gogo, brought(kind, "The city", "2027-04-01")))
    }

    lend_all(sam, gogo, ten)
    tab = sam.open_tab("/desk")
    for barcode in ten {
      slowly(tab, 300ms)
      scan(tab, barcode)
    }

    tab.click("ann")
    if each(true, false) {
      while not tab.is_visible("Barcode to lend") { slowly(tab, 100ms) }
    }

    scan(tab, "K10")
    for _ in 0..100 {
      slowly(tab, 100ms)
      expect tab.count(css(".alert.danger")) == 0
    }

    expect loans_on(sam, gogo).is_empty() and loans_on(sam, number_of(ann)) == ["K10 2027-03-22 2"]
    expect answers(tab) == ["K10 is lent, and due on 22 March 2027."]
  })
}

// Lets time pass on a line that holds up each reply, and not just the next.
fn slowly(tab: BrowserTab, time: Duration) {
  for _ in 0..time.ms() / 100 {
    tab.set_network(:late_reply(700ms), optional: true)
    wait(100ms)
  }
}

test "a scan that's made while Desk is loading is a return" with scenarios, test_tabs {
  play(() => {
    Library { sam, ann, gogo, .. } = library()
    lend_all(sam, gogo, ["G1"])
    tab = sam.open_tab("/desk/{number_of(ann)}")
    tab.set_network(:late_reply(1500ms), only: "desk/roll")
    tab.click("Desk")
    expect tab.is_visible("Barcode to lend")
    scan(tab, "G1")
    wait(5s)
    expect answers(tab) == ["G1 is back from Gogo (card 100004), on time."]
  })
}

test "signing out drops no scan that's waiting" with scenarios, test_tabs {
  play(() => {
    Library { head, sam, gogo, .. } = library()
    tab = sam.open_tab("/desk/{gogo}")
    tab.set_network(:late_reply(1500ms))
    for barcode in ["G1", "G2"] { scan(tab, barcode) }
    tab.click("Sign out")
    wait(10s)
    expect loans_on(head, gogo) == ["G1 2027-03-22 2", "G2 2027-03-22 2"]
  })
}

test "a double press on Renew counts once" with scenarios, test_tabs {
  play(() => {
    Library { sam, ann, .. } = library()
    lend_all(sam, number_of(ann), ["A1"])
    wait(24h)
    tab = ann.open_tab("/")
    if each(false, true) { tab.set_network(:late_reply(1500ms)) }
    if each(false, true) {
      tab.double_click("Renew A1")
    } else {
      for _ in 0..2 { tab.press_in("Renew A1", "enter") }
    }

    wait(3s)
    expect tab.is_visible("A1 is now due on 23 March 2027.")
    expect not tab.screen().contains("wouldn't make it due any later")
  })
}

test "a second press on Return counts for nothing while the first is waiting"
    with scenarios, test_tabs {
  play(() => {
    Library { sam, gogo, .. } = library()
    lend_all(sam, gogo, ["G1"])
    tab = sam.open_tab("/desk/{gogo}")
    tab.set_network(:late_request(3s))
    for _ in 0..2 {
      tab.click("Return G1")
      wait(1s)
    }

    wait(5s)
    expect answers(tab) == ["G1 is back from Gogo (card 100004), on time."]
  })
}

// ## Any work at the desk, against a plain model that does each thing as it's asked for

table Where | heading: Str {
  desk      | "Desk"
  ann       | "ann"
  gogo      | "Gogo"
}

type Book = Int where 0 <= it <= 2
type Deed = scan | press_return | press_renew | scan_and_pass_on

table Backlog | scans: Int {
  clear       | 0
  short       | 2
  long        | 8
}

data Step { at: Where, deed: Deed, book: Book, backlog: Backlog }
type Steps = List<Step> where 6 <= it.size <= 12

// Each loan has its own title, which tells the model which one a row's buttons are for.
data Out { book: Book, to: Where, title: Text, is_renewed: Bool = false }

fn Out.row(self) -> Text { "B{@book} {@title}" }

fn open(tab: BrowserTab, at: Where) {
  for name in ["Desk", at.heading] {
    tab.press_in(css("a", text: name), "enter")
    while tab.texts(css("h1")) != [name] { slowly(tab, 100ms) }
  }
}

fn take_step(edit model: List<Out>, tab: BrowserTab, step: Step, title: Str) {
  Step { at, deed, book, backlog } = step
  (barcode, shown) = (Text("B{book}"), tab.texts(css(".loans .book")))
  (loan, has_room) = (Out { book, to: at, title }, model.count(it => it.to == at) < 2)
  holder = model.first_where(it => it.book == book)?.to
  hold_up(tab, backlog)
  if at is :desk {
    scan(tab, barcode)
    return model.retain(it => it.book != book)
  }

  match deed {
    :press_return => if press_if_shown(tab, "Return {barcode}") {
      model.retain(it => it.book != book or not shown.has(it.row()))
    }
    :press_renew => if press_if_shown(tab, "Renew {barcode}") {
      for edit it in model {
        if it.book == book and it.title == "old" and it.to == at { it.is_renewed = true }
      }
    }
    :scan | :scan_and_pass_on => {
      tab.type("Title (optional)", title)
      tab.press("enter")
      scan(tab, barcode)
      if holder is none and has_room { return model.push(loan) }
      if deed is :scan or holder is none or holder == at { return }

      wait(10s)
      hold_up(tab, backlog)
      expect press_if_shown(tab, "Lend it here instead: {barcode}")
      if has_room { model = model.filter(it => it.book != book) + [loan] }
    }
  }
}

// What's done next has to wait behind these scans, which change nothing.
fn hold_up(tab: BrowserTab, backlog: Backlog) {
  for _ in 0..backlog.scans {
    slowly(tab, 100ms)
    scan(tab, "?")
  }
}

fn press_if_shown(tab: BrowserTab, button: Str) -> Bool {
  if not tab.is_visible(button) { return false }
  tab.press_in(button, "space")
  true
}

test "scans and presses take effect in the order that they were made" (steps: Steps)
    with scenarios, test_tabs {
  set_time_limit(2m)
  play(() => {
    Library { sam, ann, gogo, .. } = library()
    cards = [(Where.ann, number_of(ann)), (Where.gogo, copy gogo)]
    var model = List<Out>()
    for book, (to, number) in cards {
      _ = sam.send(Server.loans.lend(number, "B{book}", "old"))
      model.push(Out { book, to, title: "old" })
    }

    wait(24h)  // Those two can now be renewed.
    tab = sam.open_tab("/desk")
    for n, step in steps {
      if n == 0 or step.at != steps[n - 1].at { open(tab, step.at) }
      take_step(edit model, tab, step, "step {n}")
    }

    wait(1m)
    for (to, number) in cards {
      expect report_on(sam, number).loans
          .map(it => (Text("{it.barcode} {it.title}"), it.renewals_left == 1))
          .sorted()
        == model.filter(it => it.to == to).map(it => (it.row(), it.is_renewed)).sorted()
    }
  })
}
