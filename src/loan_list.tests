// What a card shows of its books.
import test_tabs { BrowserTab, css }
import server/scenarios { wait }
import ./evidence { brought, number_of, record_all }
import ./loans { Library, lend_all, library }
import ./main { play }

pub fn count_on(tab: BrowserTab) -> Text { tab.texts(css(".loan-count")).join("|") }

test "a card shows its holder and the desk what's out, and how many more it can borrow"
    with scenarios, test_tabs {
  play(() => {
    Library { sam, ann, .. } = library()
    number = number_of(ann)
    tab = if each(true, false) { ann.open_tab("/") } else { sam.open_tab("/desk/{number}") }
    expect count_on(tab) == "0 of 2 out. This card can borrow 2 more."
    expect tab.is_visible("No books are out.")

    lend_all(sam, number, ["B002"])
    _ = sam.send(Server.loans.lend(number, "B001", "Long Walk to Freedom"))
    tab.reload()
    expect count_on(tab) == "2 of 2 out. 1 must come back before this card can borrow."
    expect not tab.is_visible("No books are out.")

    wait(24h)
    record_all(sam, ann, [brought("school", "Luhlaza")])
    lend_all(sam, number, ["A001"])
    tab.reload()
    expect count_on(tab) == "3 of 5 out. This card can borrow 2 more."
    expect tab.texts(css(".loans .book")) == ["B001 Long Walk to Freedom", "B002", "A001"]
    expect tab.texts(css(".loans small")) == [
      "Due 22 March 2027, 2 renewals left",
      "Due 22 March 2027, 2 renewals left",
      "Due 23 March 2027, 2 renewals left",
    ]
  })
}

test "a book is marked overdue once its day has ended in Cape Town" with scenarios, test_tabs {
  play(() => {
    Library { sam, ann, .. } = library()
    lend_all(sam, number_of(ann), ["B001"])
    wait(24h * 21 + 12h + 58m)  // It's now almost 23:59 on 22 March there.
    expect ann.open_tab("/").count(css(".loans .badge")) == 0
    wait(2m)
    lend_all(sam, number_of(ann), ["A001"])
    tab = ann.open_tab("/")
    expect tab.texts(css(".loans .badge")) == ["Overdue"]
    expect tab.texts(css(".loans li:has(.badge) .book")) == ["B001"]
    expect count_on(tab) == "2 of 2 out. 1 must come back before this card can borrow."
  })
}

test "the longest barcode and title fit on a phone, and are printed" with scenarios, test_tabs {
  play(() => {
    Library { sam, ann, .. } = library()
    (barcode, title) = ("W".repeat(32), "W".repeat(200))
    _ = sam.send(Server.loans.lend(number_of(ann), barcode, title))
    tab = if each(true, false) { ann.open_tab("/") } else { sam.open_tab("/desk/{number_of(ann)}") }
    tab.resize(320, 640)
    expect not tab.overflows_horizontally(css("html"))
    expect not tab.overflows_horizontally(css(".book"))
    tab.set_printing(true)
    for shown in ["{barcode} {title}", "Due 22 March 2027, 2 renewals left", "1 of 2"] {
      expect tab.is_visible(shown)
    }
  })
}
