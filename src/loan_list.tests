// What a card shows of its books.
import test_tabs { css }
import server/scenarios { wait }
import ./helpers/card_setup { brought, number_of, record_all }
import ./helpers/lending { Library, lend_all, library, loan_id }
import ./helpers/midnight { wait_for_last_minute_of }
import ./helpers/tabs { count_on }
import ./loans
import ./main { play }

test "a card shows its holder and the desk what's out, and how many more it can borrow"
    with scenarios, test_tabs {
  play(() => {
    Library { sam, ann, .. } = library()
    number = number_of(ann)
    tab = if each(true, false) { ann.open_tab("/") } else { sam.open_tab("/desk/{number}") }
    expect count_on(tab) == "0 of 2 out. This card can borrow 2 more."
    expect tab.is_visible("No books are out.")

    lend_all(sam, number, ["B002"])
    _ = sam.send(Server.loans.lend(number, "B001", "Long Walk to Freedom"))
    tab.reload()
    expect count_on(tab) == "2 of 2 out. 1 must come back before this card can borrow."
    expect not tab.is_visible("No books are out.")

    wait(24h)
    record_all(sam, ann, [brought("school", "Luhlaza")])
    lend_all(sam, number, ["A001"])
    tab.reload()
    expect count_on(tab) == "3 of 5 out. This card can borrow 2 more."
    expect tab.texts(css(".loans .book")) == ["B001 Long Walk to Freedom", "B002", "A001"]
    expect tab.texts(css(".loans small")) == [
      "Due 22 March 2027, 2 renewals left",
      "Due 22 March 2027, 2 renewals left",
      "Due 23 March 2027, 2 renewals left",
    ]
  })
}

test "a book is marked overdue once its day has ended in Cape Town" with scenarios, test_tabs {
  play(() => {
    Library { sam, ann, .. } = library()
    lend_all(sam, number_of(ann), ["B001"])
    wait_for_last_minute_of("2027-03-22")
    expect ann.open_tab("/").count(css(".loans .badge")) == 0
    wait(1m)
    lend_all(sam, number_of(ann), ["A001"])
    tab = ann.open_tab("/")
    expect tab.texts(css(".loans .badge")) == ["Overdue"]
    expect tab.texts(css(".loans li:has(.badge) .book")) == ["B001"]
    expect count_on(tab) == "2 of 2 out. 1 must come back before this card can borrow."
  })
}

test "My card says how many books are overdue, until they're back or renewed"
    with scenarios, test_tabs {
  play(() => {
    Library { sam, ann, gogo, .. } = library()
    number = number_of(ann)
    lend_all(sam, gogo, ["G001"])
    lend_all(sam, number, ["B001"])
    wait(24h)
    lend_all(sam, number, ["B002"])
    wait_for_last_minute_of("2027-03-22")
    tab = ann.open_tab("/")
    expect not tab.screen().lower_ascii().contains("overdue")
    wait(1m + 5s)  // An open screen asks again every two seconds.
    expect tab.texts(css(".overdue")) == ["1 book is overdue."]

    tab.hide()
    wait(24h)
    tab.show()
    expect tab.texts(css(".overdue")) == ["2 books are overdue."]
    _ = sam.send(Server.loans.return_scanned("B001"))
    wait(5s)
    expect tab.texts(css(".overdue")) == ["1 book is overdue."]
    _ = sam.send(Server.loans.renew("B002", loan_id(sam, number, "B002")))
    wait(5s)
    expect not tab.screen().lower_ascii().contains("overdue")
  })
}

test "overdue books are counted above the card, where a phone shows them without scrolling"
    with scenarios, test_tabs {
  play(() => {
    Library { sam, ann, .. } = library()
    lend_all(sam, number_of(ann), ["B001", "B002"])
    wait(24h * 22)
    tab = ann.open_tab("/")
    tab.resize(320, 480)
    notice = tab.bounding_box(css(".overdue", text: "2 books are overdue."))
    expect notice.y > 0.0 and notice.y + notice.height <= tab.bounding_box(css(".face")).y
    expect notice.y + notice.height <= tab.bounding_box(css(".shell nav")).y
  })
}

test "the longest barcode and title fit on a phone, and are printed" with scenarios, test_tabs {
  play(() => {
    Library { sam, ann, .. } = library()
    (barcode, title) = ("W".repeat(32), "W".repeat(200))
    _ = sam.send(Server.loans.lend(number_of(ann), barcode, title))
    tab = if each(true, false) { ann.open_tab("/") } else { sam.open_tab("/desk/{number_of(ann)}") }
    tab.resize(320, 640)
    expect not tab.overflows_horizontally(css("html"))
    expect not tab.overflows_horizontally(css(".book"))
    tab.set_printing(true)
    for shown in ["{barcode} {title}", "Due 22 March 2027, 2 renewals left", "1 of 2"] {
      expect tab.is_visible(shown)
    }
  })
}
