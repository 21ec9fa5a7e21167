// Scanning books at the desk.
import test_tabs { css }
import server/scenarios { wait }
import ./evidence
import ./helpers/card_setup { brought, number_of }
import ./helpers/lending { Library, lend_all, library, loans_on }
import ./helpers/tabs { answers, count_on, scan }
import ./main { play }

test "Enter lends a book, and readies the form for the next" with scenarios, test_tabs {
  play(() => {
    Library { sam, gogo, .. } = library()
    tab = sam.open_tab("/desk/{gogo}")
    scan(tab, "b002")
    expect answers(tab) == ["B002 is lent, and due on 22 March 2027."]

    tab.type("Barcode to lend", "B001")
    tab.type("Title (optional)", "Long Walk to Freedom")
    tab.press_in("Title (optional)", "enter")
    expect tab.texts(css(".loans .book")) == ["B001 Long Walk to Freedom", "B002"]
    expect tab.value("Barcode to lend") == "" and tab.value("Title (optional)") == ""
    expect tab.is_focused("Barcode to lend")

    scan(tab, "B003")
    expect answers(tab) == ["B003 wasn't lent. This card already has 2 of 2 out."]
    expect tab.value("Barcode to lend") == ""
    sam.send(Server.evidence.record(gogo, brought("school", "Luhlaza")))
    scan(tab, "b003")
    expect answers(tab) == ["B003 is lent, and due on 22 March 2027."]
    expect count_on(tab) == "3 of 5 out. This card can borrow 2 more."
    wait(61s)
    expect answers(tab).is_empty()
  })
}

test "scans that don't wait for an answer are all taken, and a refusal among them stays"
    with scenarios, test_tabs {
  play(() => {
    Library { sam, ann, gogo, .. } = library()
    lend_all(sam, gogo, ["B001"])
    tab = sam.open_tab("/desk/{number_of(ann)}")
    if each(false, true) { tab.set_network(:late_reply(1500ms)) }
    for barcode in ["B002", "B001", "B 01", "B003"] { scan(tab, barcode) }
    wait(5m)
    expect tab.texts(css(".loans .book")) == ["B002", "B003"]
    expect answers(tab) == [
      "B001 wasn't lent. It's already out to Gogo (card 100004).",
      "“B 01” wasn't lent. A barcode is 1 to 32 characters from A–Z, 0–9 and hyphen.",
    ]
    tab.click("Dismiss B001")
    expect answers(tab).size == 1 and not tab.screen().contains("Gogo")
  })
}

test "what was scanned or typed on one card's screen never goes on the next"
    with scenarios, test_tabs {
  play(() => {
    Library { sam, ann, gogo, .. } = library()
    tab = sam.open_tab("/desk/{number_of(ann)}")
    tab.click("Desk")
    tab.click("Gogo")
    tab.set_network(:late_reply(1500ms))
    for barcode in ["B001", "B002", "B003"] { scan(tab, barcode) }
    tab.type("Title (optional)", "Maru")
    tab.click("Desk")
    wait(5s)
    expect tab.is_visible("A scan failed on card 100004.")
    tab.click("ann")
    expect tab.value("Title (optional)") == "" and answers(tab).is_empty()
    expect loans_on(sam, gogo).size == 2 and loans_on(sam, number_of(ann)).is_empty()
  })
}

test "a title is kept while its barcode is blank, or while it's too long"
    with scenarios, test_tabs {
  play(() => {
    Library { sam, gogo, .. } = library()
    (tab, title) = (sam.open_tab("/desk/{gogo}"), "é".repeat(201))
    tab.type("Title (optional)", "Maru")
    tab.click("Lend")
    expect tab.count(css(".field-error")) == 1 and tab.is_focused("Barcode to lend")
    scan(tab, "B001")
    expect tab.texts(css(".loans .book")) == ["B001 Maru"]

    tab.type("Title (optional)", title)
    tab.focus("Barcode to lend")
    scan(tab, "B002")
    expect tab.is_visible("Keep the title to 200 characters.")
    expect tab.value("Title (optional)") == title and loans_on(sam, gogo).size == 1
  })
}

test "a book is lent once and shown as lent, whatever the network does" with scenarios, test_tabs {
  play(() => {
    Library { sam, gogo, .. } = library()
    lend_all(sam, gogo, ["B001"])
    tab = sam.open_tab("/desk/{gogo}")
    tab.set_network(each(:lost_request(1), :lost_reply(1), :repeat(5s)))
    scan(tab, "B002")
    wait(45s)
    expect answers(tab) == ["B002 is lent, and due on 22 March 2027."]
    expect tab.texts(css(".loans .book")) == ["B001", "B002"]
  })
}

test "a scan that can't reach the server is shown as not lent" with scenarios, test_tabs {
  play(() => {
    Library { sam, gogo, .. } = library()
    tab = sam.open_tab("/desk/{gogo}")
    tab.set_network(:offline)
    scan(tab, "B001")
    wait(1m)
    tab.set_network(:ok)
    wait(1m)
    expect answers(tab) is [only] and only.starts_with("B001 wasn't lent.")
    expect loans_on(sam, gogo).is_empty()
  })
}

test "a printed card leaves out the form, and whose book was scanned" with scenarios, test_tabs {
  play(() => {
    Library { sam, ann, gogo, .. } = library()
    lend_all(sam, gogo, ["B001"])
    tab = sam.open_tab("/desk/{number_of(ann)}")
    scan(tab, "B001")
    expect tab.screen().contains("Gogo")
    tab.set_printing(true)
    expect not tab.screen().contains("Gogo") and not tab.is_visible("Barcode to lend")
  })
}

test "staff aren't offered the form on their own card" with scenarios, test_tabs {
  play(() => {
    sam = library().sam
    tab = sam.open_tab("/desk/{number_of(sam)}")
    expect not tab.is_visible("Barcode to lend")
    expect tab.is_visible("A colleague has to lend and return your own books.")
  })
}
