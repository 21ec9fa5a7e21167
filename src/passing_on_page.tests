// Passing a book on, at the page: the button on a refusal, "Lend it here instead".
import test_tabs { BrowserTab, css }
import server/scenarios { kill, start, wait }
import ./helpers/card_setup { number_of, own_card, report_on }
import ./helpers/lending { Library, lend_all, library, loan_ended, loan_id, loans_on }
import ./helpers/tabs { answers, count_on, has_stored, scan }
import ./loans
import ./main { play }

fn button(barcode: Str) -> Text { "Lend it here instead: {barcode}" }

fn count_buttons(tab: BrowserTab) -> Int { tab.count(css("button", text: "Lend it here instead")) }

fn refusal(barcode: Str) -> Text {
  "{barcode} wasn't lent. It's already out to Gogo (card 100004)."
}

fn moved(barcode: Str, due: Str = "22 March", when: Str = "on time") -> Text {
  "{barcode} is lent, and due on {due} 2027. It is back from Gogo (card 100004), {when}."
}

test "a press lends the book afresh, and neither holder learns of the other"
    with scenarios, test_tabs {
  play(() => {
    Library { sam, ann, gogo, .. } = library()
    _ = sam.send(Server.loans.lend(gogo, "B001", "Maru"))
    wait(24h * 4)
    expect "{sam.send(Server.loans.renew("B001", loan_id(sam, gogo, "B001")))}" == "2027-03-26"
    wait(24h * 5)
    (tab, phone) = (sam.open_tab("/desk/{number_of(ann)}"), ann.open_tab("/", browser: "phone"))
    tab.type("Title (optional)", "Maru, large print")
    tab.focus("Barcode to lend")
    scan(tab, " b001 ")
    expect answers(tab) == [refusal("B001")]

    tab.click(button("B001"))
    expect answers(tab) == [moved("B001", due: "31 March")] and count_buttons(tab) == 0
    expect count_on(tab) == "1 of 2 out. This card can borrow 1 more."
    expect tab.is_focused("Barcode to lend") and tab.value("Title (optional)") == ""
    wait(61s)
    expect not tab.screen().contains("Gogo")

    kill()
    start([])
    phone.reload()
    expect phone.texts(css(".loans .book")) == ["B001 Maru, large print"]
    expect phone.texts(css(".loans small")) == ["Due 31 March 2027, 2 renewals left"]
    expect not ["Gogo", gogo[..]].any(word => phone.received_text().contains(word))
    expect loans_on(sam, gogo).is_empty()
    scan(tab, "B002")
    expect answers(tab) == ["B002 is lent, and due on 31 March 2027."]
  })
}

test "a press says that the book was late, and keeps a title that's typed for the next"
    with scenarios, test_tabs {
  play(() => {
    Library { sam, ann, gogo, .. } = library()
    _ = sam.send(Server.loans.lend(gogo, "B001", "Maru"))
    wait(24h * 24)
    tab = sam.open_tab("/desk/{number_of(ann)}")
    scan(tab, "B001")
    tab.type("Barcode to lend", "B0")
    tab.type("Title (optional)", "Mhudi")
    tab.click(button("B001"))
    expect answers(tab) == [moved("B001", due: "15 April", when: "late")]
    expect tab.value("Barcode to lend") == ""
    scan(tab, "B002")
    expect tab.texts(css(".loans .book")) == ["B001", "B002 Mhudi"]
  })
}

test "the button stays while the clerk makes room on a full card" with scenarios, test_tabs {
  play(() => {
    Library { sam, ann, gogo, .. } = library()
    lend_all(sam, gogo, ["B001", "B002"])
    lend_all(sam, number_of(ann), ["A001", "A002"])
    (tab, before) = (sam.open_tab("/desk/{number_of(ann)}"), report_on(sam, gogo))
    tab.type("Title (optional)", "Maru")
    tab.focus("Barcode to lend")
    for barcode in ["B001", "B002"] { scan(tab, barcode) }
    for _ in 0..2 {
      tab.click(button("B001"))
      expect answers(tab)
        == ["{refusal("B001")} This card already has 2 of 2 out.", refusal("B002")]
      expect report_on(sam, gogo) == before and tab.is_focused("Barcode to lend")
    }

    tab.click("Return A001")
    tab.click(button("B001"))
    expect answers(tab) == [moved("B001"), refusal("B002")]
    expect tab.texts(css(".loans .book")) == ["A002", "B001 Maru"]
  })
}

test "a press is for the loan that was named, even once that's renewed" with scenarios, test_tabs {
  play(() => {
    Library { head, sam, ann, gogo } = library()
    lend_all(sam, gogo, ["B001"])
    tab = sam.open_tab("/desk/{number_of(ann)}")
    scan(tab, "B001")
    _ = head.send(Server.loans.return_scanned("B001"))
    lend_all(head, gogo, ["B001"])
    tab.click(button("B001"))
    expect answers(tab) == ["B001 wasn't lent. {loan_ended}"]
    expect count_buttons(tab) == 0 and not tab.screen().contains("Gogo")
    expect loans_on(sam, gogo) == ["B001 2027-03-22 2"]

    tab.hide()
    wait(24h)
    tab.show()
    scan(tab, "B001")
    _ = head.send(Server.loans.renew("B001", loan_id(head, gogo, "B001")))
    tab.click(button("B001"))
    expect answers(tab) == [moved("B001", due: "23 March")]
    expect loans_on(sam, number_of(ann)) == ["B001 2027-03-23 2"] and loans_on(sam, gogo).is_empty()
  })
}

test "the name goes with a loan that has ended, even if the card is full"
    with scenarios, test_tabs {
  play(() => {
    Library { head, sam, ann, gogo } = library()
    lend_all(sam, gogo, ["B001"])
    lend_all(sam, number_of(ann), ["A001", "A002"])
    tab = sam.open_tab("/desk/{number_of(ann)}")
    scan(tab, "B001")
    _ = head.send(Server.loans.return_scanned("B001"))
    tab.click(button("B001"))
    expect answers(tab) == ["B001 wasn't lent. {loan_ended}"] and count_buttons(tab) == 0
  })
}

test "there's no button for a book that's on this card, or on the clerk's own"
    with scenarios, test_tabs {
  play(() => {
    Library { head, sam, gogo, .. } = library()
    lend_all(head, gogo, ["B001"])
    lend_all(head, number_of(sam), ["B002"])
    tab = sam.open_tab("/desk/{gogo}")
    for barcode in ["B001", "B002"] { scan(tab, barcode) }
    expect answers(tab)
      == [refusal("B001"), "B002 wasn't lent. It's already out to sam (card 100002). {own_card}"]
    expect count_buttons(tab) == 0
  })
}

test "scans move nothing, and each book has one button, which is for that book alone"
    with scenarios, test_tabs {
  play(() => {
    Library { sam, ann, gogo, .. } = library()
    lend_all(sam, gogo, ["B001", "B002"])
    tab = sam.open_tab("/desk/{number_of(ann)}")
    if each(false, true) { tab.set_network(:late_reply(1500ms)) }
    for barcode in ["B001", "b001"] { scan(tab, barcode) }
    tab.type("Title (optional)", "Mhudi")
    tab.focus("Barcode to lend")
    scan(tab, "B002")
    wait(5s)
    expect answers(tab) == [refusal("B001"), refusal("B002")] and count_buttons(tab) == 2
    expect loans_on(sam, gogo).size == 2

    tab.click(button("B001"))
    expect tab.texts(css(".loans .book")) == ["B001"] and loans_on(sam, gogo).size == 1
    expect answers(tab) == [moved("B001"), refusal("B002")] and tab.is_enabled(button("B002"))
    tab.hide()
    expect not ["B001", "b001", "B002", "Mhudi", "Gogo"].any(word => has_stored(tab, word))
    tab.show()
    tab.click(button("B002"))
    expect tab.texts(css(".loans .book")) == ["B001", "B002 Mhudi"]
    expect answers(tab) == [moved("B002")]
  })
}

test "a scanner's Enter never lands on the button" with scenarios, test_tabs {
  play(() => {
    Library { sam, ann, gogo, .. } = library()
    lend_all(sam, gogo, ["B001", "B002"])
    lend_all(sam, number_of(ann), ["A001", "A002"])
    tab = sam.open_tab("/desk/{number_of(ann)}")
    for barcode in ["B001", "B002"] { scan(tab, barcode) }
    tab.click(each(button("B001"), "Dismiss B001", "Return A002"))
    _ = sam.send(Server.loans.return_scanned("A001"))
    wait(5s)
    tab.press("enter")
    expect loans_on(sam, gogo).size == 2
  })
}

test "a scan goes to the barcode field even if the button has the focus" with scenarios, test_tabs {
  play(() => {
    Library { sam, ann, gogo, .. } = library()
    lend_all(sam, gogo, ["B001"])
    tab = sam.open_tab("/desk/{number_of(ann)}")
    scan(tab, "B001")
    tab.focus(button("B001"))
    for key in ["c", "0", "1", "enter"] { tab.press(key) }
    expect answers(tab) == [refusal("B001"), "C01 is lent, and due on 22 March 2027."]

    tab.press_in(button("B001"), each("enter", "space"))
    expect answers(tab) == [moved("B001")]
  })
}

test "a press moves the book once and shows it as lent, whatever the network does"
    with scenarios, test_tabs {
  play(() => {
    Library { sam, ann, gogo, .. } = library()
    lend_all(sam, gogo, ["B001"])
    tab = sam.open_tab("/desk/{number_of(ann)}")
    scan(tab, "B001")
    tab.set_network(each(:lost_request(1), :lost_reply(1), :repeat(5s), :late_reply(1500ms)))
    if each(false, true) { tab.double_click(button("B001")) } else { tab.click(button("B001")) }
    wait(45s)
    expect answers(tab) == [moved("B001")] and tab.is_focused("Barcode to lend")
    expect tab.texts(css(".loans .book")) == ["B001"] and loans_on(sam, gogo).is_empty()
  })
}

test "presses and scans that don't wait for an answer are taken in order"
    with scenarios, test_tabs {
  play(() => {
    Library { sam, ann, gogo, .. } = library()
    lend_all(sam, gogo, ["B001", "B002"])
    tab = sam.open_tab("/desk/{number_of(ann)}")
    for barcode in ["B001", "B002"] { scan(tab, barcode) }
    tab.set_network(:late_reply(1500ms))
    tab.click(button("B001"))
    scan(tab, "C001")
    tab.click(button("B002"))
    wait(5s)
    expect tab.texts(css(".loans .book")) == ["B001", "C001"]
    expect answers(tab) == [
      moved("B001"),
      "{refusal("B002")} This card already has 2 of 2 out.",
      "C001 is lent, and due on 22 March 2027.",
    ]
  })
}

test "a press that can't reach the server can be made again" with scenarios, test_tabs {
  play(() => {
    Library { sam, ann, gogo, .. } = library()
    lend_all(sam, gogo, ["B001"])
    tab = sam.open_tab("/desk/{number_of(ann)}")
    scan(tab, "B001")
    tab.set_network(:offline)
    tab.click(button("B001"))
    wait(1m)
    expect not has_stored(tab, "B001")
    tab.set_network(:ok)
    wait(1m)
    expect loans_on(sam, gogo).size == 1
    tab.click(button("B001"))
    expect answers(tab) == [moved("B001")]
  })
}

test "the button doesn't follow the clerk to the next card" with scenarios, test_tabs {
  play(() => {
    Library { sam, ann, gogo, .. } = library()
    lend_all(sam, gogo, ["B001"])
    tab = sam.open_tab("/desk/{number_of(ann)}")
    scan(tab, "B001")
    tab.click("Desk")
    tab.click("Gogo")
    expect count_buttons(tab) == 0 and answers(tab).is_empty()
  })
}

test "the button fits on a phone, and a printed card has neither it nor the other's name"
    with scenarios, test_tabs {
  play(() => {
    Library { sam, ann, gogo, .. } = library()
    lend_all(sam, gogo, ["B001", "B002"])
    tab = sam.open_tab("/desk/{number_of(ann)}")
    for barcode in ["B001", "B002"] { scan(tab, barcode) }
    tab.click(button("B001"))
    tab.resize(320, 640)
    expect not tab.overflows_horizontally(css("html")) and tab.is_visible(button("B002"))
    expect tab.bounding_boxes(css(".answers p")).all(it => it.width > 200.0)
    tab.set_printing(true)
    expect not tab.screen().contains("Gogo") and not tab.is_visible(button("B002"))
  })
}
