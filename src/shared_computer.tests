// The desk's computer is shared, so it keeps nothing that's typed about someone's card.
import test_tabs { BrowserTab }
import server/scenarios { wait }
import ./helpers/card_setup { brought, head_with_levels, number_of, record_all }
import ./helpers/tabs { has_stored }
import ./helpers/users { joined }
import ./main { play }

const words = "Site B clinic"

table Form  | field: Str {
  record    | "Source"
  withdraw  | "Reason"
  take_back | "Reason"
  barcode   | "Barcode to lend"
  title     | "Title (optional)"
  returning | "Barcode to return"
}

fn Form.open(self, tab: BrowserTab) {
  match self {
    :record => tab.click("Record evidence")
    :withdraw => tab.click("Withdraw School reference from Luhlaza")
    :take_back => {
      tab.click("More")
      tab.click("Take the card back")
    }
    :barcode | :title => {}
    :returning => tab.click("Desk")
  }
}

fn card_at_desk() -> BrowserTab {
  (head, gogo) = (head_with_levels(), joined("gogo"))
  record_all(head, gogo, [brought("school", "Luhlaza")])
  head.open_tab("/desk/{number_of(gogo)}")
}

// A page stores typing as it's hidden or left, if not before.
fn type_and_look_away(tab: BrowserTab, field: Str) {
  tab.type(field, words)
  wait(5s)
  tab.hide()
}

test "what's typed about a card isn't stored, and is gone after a reload"
    with scenarios, test_tabs {
  play(() => {
    (tab, form) = (card_at_desk(), each(Form.all))
    form.open(tab)
    type_and_look_away(tab, form.field)
    expect not has_stored(tab, words)

    tab.show()
    tab.reload()
    expect not has_stored(tab, words) and not tab.screen().contains(words)
    form.open(tab)
    expect tab.value(form.field) == "" and not tab.screen().contains(words)
  })
}

test "a loan isn't stored while it's being sent, or once it's shown" with scenarios, test_tabs {
  play(() => {
    tab = card_at_desk()
    tab.set_network(:late_reply(1500ms))
    tab.type("Title (optional)", words)
    tab.type("Barcode to lend", "B001")
    tab.click("Lend")
    expect not has_stored(tab, words)
    wait(5s)
    expect tab.is_visible("B001 {words}")
    tab.hide()
    expect not has_stored(tab, words)
  })
}

// A browser keeps its own list of what was sent from a field, to suggest to whoever types next.
test "the browser is told not to remember what's sent about a card" with scenarios, test_tabs {
  play(() => {
    (tab, form) = (card_at_desk(), each(Form.all))
    form.open(tab)
    expect tab.attribute(form.field, "autocomplete") == "off"
  })
}

// Otherwise the first test could pass by looking in the wrong place.
test "what's typed about a kind of evidence is stored" with scenarios, test_tabs {
  play(() => {
    tab = head_with_levels().open_tab("/levels")
    tab.click("Add a kind")
    type_and_look_away(tab, "Name")
    expect has_stored(tab, words)
  })
}
