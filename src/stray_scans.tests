// A scanner types wherever the focus is, and ends with Enter.
import test_tabs { BrowserTab, css }
import server/scenarios { wait }
import ./helpers/card_setup { brought, number_of, walk_in }
import ./helpers/lending { Library, lend_all, library, loans_on }
import ./helpers/tabs { answers, scan }
import ./loans
import ./main { play }

// A scene's double click takes no time, so test/real_browser.py has one that does.
test "a scan after Return is lent, and returns nothing" with scenarios, test_tabs {
  play(() => {
    sam = library().sam
    thandi = walk_in(sam, "Thandi", [])
    lend_all(sam, thandi, ["A1", "A2"])
    tab = sam.open_tab("/desk/{thandi}")
    if each(false, true) { tab.set_network(:late_reply(400ms)) }
    if each(false, true) { tab.double_click("Return A1") } else { tab.click("Return A1") }
    wait(1s)
    scan(tab, "C1")
    expect loans_on(sam, thandi) == ["A2 2027-03-22 2", "C1 2027-03-22 2"]
    expect answers(tab) == ["C1 is lent, and due on 22 March 2027."]
  })
}

test "a scan after a click on a card's screen is lent" with scenarios, test_tabs {
  play(() => {
    Library { sam, gogo, .. } = library()
    thandi = walk_in(sam, "Thandi", [])
    lend_all(sam, thandi, ["A1"])
    lend_all(sam, gogo, ["G1"])
    tab = sam.open_tab("/desk/{thandi}")
    scan(tab, "G1")
    target = each("Dismiss G1", "Renew A1", css("h1"), "Record evidence")
    tab.click(target)
    if target == "Record evidence" { tab.click("Cancel") }
    scan(tab, "A4")
    expect loans_on(sam, thandi) == ["A1 2027-03-22 2", "A4 2027-03-22 2"]
    expect tab.count(css("dialog")) == 0
  })
}

test "a scan after Dismiss on Desk is returned" with scenarios, test_tabs {
  play(() => {
    Library { sam, gogo, .. } = library()
    lend_all(sam, gogo, ["G1"])
    tab = sam.open_tab("/desk")
    tab.focus("Barcode to return")
    scan(tab, "NO1")
    tab.click("Dismiss NO1")
    scan(tab, "G1")
    expect answers(tab) == ["G1 is back from Gogo (card 100004), on time."]
  })
}

test "Enter after a title moves to the barcode field, with no complaint" with scenarios, test_tabs {
  play(() => {
    Library { sam, gogo, .. } = library()
    tab = sam.open_tab("/desk/{gogo}")
    tab.type("Title (optional)", "Maru")
    tab.press("enter")
    expect not tab.screen().contains("This is required.") and tab.is_focused("Barcode to lend")
    scan(tab, "T001")
    expect tab.texts(css(".loans .book")) == ["T001 Maru"]
    expect tab.attribute("Title (optional)", "placeholder") == "Press Enter before you scan"
  })
}

// ## Wherever the focus is

const controls = "a[href], button, input[type=checkbox], [tabindex]"

// Gives the focus to each of the page's controls in turn, so that one that's added later is tried.
fn from_each_control(tab: BrowserTab, act: fn()) {
  var tried = 0
  for steps in 0..tab.texts(css("{controls}, input, select")).size {
    tab.focus("Library cards")
    for _ in 0..steps { tab.press("tab") }
    if tab.count(css(":is({controls}):focus")) == 0 { continue }
    act()
    tried += 1
  }

  expect tried >= 10
}

test "from any control on a card's screen, a scan lends its book and does nothing else"
    with scenarios, test_tabs {
  set_time_limit(2m)
  play(() => {
    Library { sam, gogo, .. } = library()
    thandi = walk_in(sam, "Thandi", [brought("letter", "St Mary's")])
    lend_all(sam, thandi, ["A1"])
    lend_all(sam, gogo, ["G1"])
    wait(24h)  // Renew would now work.
    tab = sam.open_tab("/desk/{thandi}")
    scan(tab, "G1")
    from_each_control(tab, () => {
      scan(tab, "C1")
      expect loans_on(sam, thandi) == ["A1 2027-03-22 2", "C1 2027-03-23 2"]
      expect tab.address() == "/desk/{thandi}" and answers(tab).size == 2
      expect tab.count(css("dialog, [role=menu]")) == 0
      _ = sam.send(Server.loans.return_scanned("C1"))
      wait(3s)
    })
  })
}

test "from any control on Desk, a scan returns its book and does nothing else"
    with scenarios, test_tabs {
  set_time_limit(2m)
  play(() => {
    Library { sam, gogo, .. } = library()
    tab = sam.open_tab("/desk")
    scan(tab, "NO1")
    from_each_control(tab, () => {
      lend_all(sam, gogo, ["G1"])
      scan(tab, "G1")
      expect loans_on(sam, gogo).is_empty() and tab.address() == "/desk" and answers(tab).size == 2
      expect tab.count(css("dialog, [role=dialog], [role=menu]")) == 0
    })
  })
}

test "a scan presses nothing on one's own card, which has no field for it"
    with scenarios, test_tabs {
  set_time_limit(2m)
  play(() => {
    Library { head, sam, .. } = library()
    lend_all(head, number_of(sam), ["A1"])
    wait(24h)
    tab = sam.open_tab(each("/", "/desk/100002"))
    before = tab.screen()
    from_each_control(tab, () => {
      scan(tab, "C1")
      expect tab.screen() == before and loans_on(head, number_of(sam)) == ["A1 2027-03-22 2"]
    })
  })
}

test "a scan isn't joined to half a barcode that was left in the field" with scenarios, test_tabs {
  play(() => {
    Library { sam, gogo, .. } = library()
    lend_all(sam, gogo, ["10", "K10"])
    tab = sam.open_tab("/desk")
    tab.type("Barcode to return", "K")
    tab.click(css("h1"))
    scan(tab, "10")
    expect loans_on(sam, gogo) == ["K10 2027-03-22 2"]
  })
}

test "a dialog, a menu and another field keep their keys" with scenarios, test_tabs {
  play(() => {
    Library { sam, gogo, .. } = library()
    tab = sam.open_tab("/desk/{gogo}")
    target = each("Record evidence", "More", "Title (optional)")
    tab.click(target)
    if target == "Record evidence" { tab.focus("Cancel") }
    tab.press("c")
    expect tab.count(css("#barcode:focus")) == 0
    expect tab.count(css("dialog :focus, [role=menu] :focus, [name=title]:focus")) == 1
  })
}

test "a button is still pressed by Enter or Space" with scenarios, test_tabs {
  play(() => {
    Library { sam, gogo, .. } = library()
    lend_all(sam, gogo, ["G1", "G2"])
    tab = sam.open_tab("/desk/{gogo}")
    tab.press_in("Renew G2", "shift+tab")
    tab.press(each("enter", "space"))
    expect loans_on(sam, gogo) == ["G2 2027-03-22 2"]
  })
}
