// Scans and presses that are still waiting when the clerk moves to another screen.
import test_tabs { BrowserTab, css }
import server/scenarios { wait }
import ./evidence { brought, number_of }
import ./loan_forms { answers, scan }
import ./loans { Library, lend_all, library, loans_on }
import ./main { play }

const ten: [Str] = ["K1", "K2", "K3", "K4", "K5", "K6", "K7", "K8", "K9", "K10"]

test "returns that are waiting on Desk come before a loan on the next screen"
    with scenarios, test_tabs {
  play(() => {
    Library { sam, ann, gogo, .. } = library()
    for kind in ["identity", "bill"] {
      sam.send(Server.evidence.record(gogo, brought(kind, "The city", "2027-04-01")))
    }

    lend_all(sam, gogo, ten)
    tab = sam.open_tab("/desk")
    for barcode in ten {
      slowly(tab, 300ms)
      scan(tab, barcode)
    }

    tab.click("ann")
    if each(true, false) {
      while not tab.is_visible("Barcode to lend") { slowly(tab, 100ms) }
    }

    scan(tab, "K10")
    for _ in 0..100 {
      slowly(tab, 100ms)
      expect tab.count(css(".alert.danger")) == 0
    }

    expect loans_on(sam, gogo).is_empty() and loans_on(sam, number_of(ann)) == ["K10 2027-03-22 2"]
    expect answers(tab) == ["K10 is lent, and due on 22 March 2027."]
  })
}

// Lets time pass on a line that holds up each reply, and not just the next.
fn slowly(tab: BrowserTab, time: Duration) {
  for _ in 0..time.ms() / 100 {
    tab.set_network(:late_reply(700ms), optional: true)
    wait(100ms)
  }
}
