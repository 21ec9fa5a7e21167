// The answers to Return and Renew: which of them stay, and where they're shown.
import test_tabs { BoundingBox, BrowserTab, css }
import server/scenarios { wait }
import ./evidence { brought, record_all }
import ./loan_forms { answers, scan }
import ./loans { Library, lend_all, library, loans_on }
import ./main { play }

const anns_card = "100003"
const ten: [Str] = ["K01", "K02", "K03", "K04", "K05", "K06", "K07", "K08", "K09", "K10"]

// Ann has a Full card, with these books out since 1 March.
fn library_with(books: [Str]) -> Library {
  people = library()
  record_all(people.sam, people.ann, [brought("identity", "The city"), brought("bill", "The city")])
  lend_all(people.sam, anns_card, books)
  people
}

fn labeled(label: Str) -> Text { css("button[aria-label='{label}']") }

// Unlike `click`, this fails if anything is over the button.
fn press(tab: BrowserTab, label: Str) {
  box = tab.bounding_box(labeled(label))
  tab.point_at(labeled(label), box.width / 2.0, box.height / 2.0)
  expect tab.bounding_box(labeled(label)) == box
  tab.pointer_down()
  tab.pointer_up()
  wait(2s)
}

test "ten books are renewed from the top with a click each, and leave one answer"
    with scenarios, test_tabs {
  play(() => {
    sam = library_with(ten).sam
    wait(24h)
    tab = sam.open_tab("/desk/{anns_card}")
    tab.resize(1280, 720)
    top = tab.bounding_box(labeled("Renew K01"))
    for book in ten {
      expect tab.bounding_box(labeled("Renew {book}")) == top
      press(tab, "Renew {book}")
    }

    expect loans_on(sam, anns_card) == ten.map(it => Text("{it} 2027-03-23 1"))
    expect answers(tab) == ["K10 is now due on 23 March 2027."]
  })
}

test "a book that's renewed and then returned is only said to be back" with scenarios, test_tabs {
  play(() => {
    sam = library_with(ten).sam
    wait(24h)
    tab = sam.open_tab("/desk/{anns_card}")
    for label in ["Renew K01", "Return K01"] { tab.click(label) }
    expect answers(tab) == ["K01 is back from ann (card 100003), on time."]
  })
}
