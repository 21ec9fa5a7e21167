// A scanner types wherever the focus is, and ends with Enter.
import test_tabs { BrowserTab, css }
import server/scenarios { wait }
import ./desk { walk_in }
import ./loan_forms { answers, scan }
import ./loans { Library, lend_all, library, loans_on }
import ./main { play }

// Unlike `double_click`, this gives the page time to change under the pointer. It needs Chromium.
fn click_twice(tab: BrowserTab, target: Str) {
  tab.hover(target)
  for _ in 0..2 {
    tab.pointer_down()
    tab.pointer_up()
    wait(150ms)
  }
}

test "a scan after a double click on Return is lent, and returns nothing"
    with scenarios, test_tabs {
  set_time_limit(2m)
  play(() => {
    sam = library().sam
    thandi = walk_in(sam, "Thandi", [])
    lend_all(sam, thandi, ["A1", "A2"])
    tab = sam.open_tab("/desk/{thandi}")
    expect tab.bounding_box("Return A1").x == tab.bounding_box("Return A2").x
    if each(false, true) { tab.set_network(:late_reply(400ms)) }
    click_twice(tab, "Return A1")
    wait(1s)
    scan(tab, "C1")
    expect loans_on(sam, thandi) == ["A2 2027-03-22 2", "C1 2027-03-22 2"]
    expect answers(tab) == ["C1 is lent, and due on 22 March 2027."]
  })
}

test "a scan after a click on a card's screen is lent" with scenarios, test_tabs {
  play(() => {
    Library { sam, gogo, .. } = library()
    thandi = walk_in(sam, "Thandi", [])
    lend_all(sam, thandi, ["A1"])
    lend_all(sam, gogo, ["G1"])
    tab = sam.open_tab("/desk/{thandi}")
    scan(tab, "G1")
    target = each("Dismiss G1", "Renew A1", css("h1"), "Record evidence")
    tab.click(target)
    if target == "Record evidence" { tab.click("Cancel") }
    scan(tab, "A4")
    expect loans_on(sam, thandi) == ["A1 2027-03-22 2", "A4 2027-03-22 2"]
    expect tab.count(css("dialog")) == 0
  })
}

test "a scan after Dismiss on Desk is returned" with scenarios, test_tabs {
  play(() => {
    Library { sam, gogo, .. } = library()
    lend_all(sam, gogo, ["G1"])
    tab = sam.open_tab("/desk")
    tab.focus("Barcode to return")
    scan(tab, "NO1")
    tab.click("Dismiss NO1")
    scan(tab, "G1")
    expect answers(tab) == ["G1 is back from Gogo (card 100004), on time."]
  })
}

test "Enter after a title moves to the barcode field, with no complaint" with scenarios, test_tabs {
  play(() => {
    Library { sam, gogo, .. } = library()
    tab = sam.open_tab("/desk/{gogo}")
    tab.type("Title (optional)", "Maru")
    tab.press("enter")
    expect not tab.screen().contains("This is required.") and tab.is_focused("Barcode to lend")
    scan(tab, "T001")
    expect tab.texts(css(".loans .book")) == ["T001 Maru"]
    expect tab.attribute("Title (optional)", "placeholder") == "Press Enter before you scan"
  })
}
