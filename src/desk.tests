import test_tabs { BrowserTab, css }
import server/scenarios { TestClient, wait }
import ./helpers/card_setup { brought, head_with_levels, walk_in }
import ./helpers/lending { lend_all }
import ./helpers/tabs { scan }
import ./helpers/users { invited, joined }
import ./main { play }

// With the head librarian's own, there are five cards.
fn busy_desk() -> TestClient {
  head = head_with_levels()
  _ = walk_in(head, "Zola Dube", [brought("school", "Luhlaza", "2027-03-31")])
  _ = walk_in(head, "André Fortuin", [brought("school", "Luhlaza", "2027-04-01")])
  _ = walk_in(head, "bongi Dube", [brought("identity", "State", ""), brought("bill", "The City")])
  _ = walk_in(head, "Lindiwe Sithole", [brought("letter", "St Mary's")])
  head
}

fn names(tab: BrowserTab) -> List<Text> {
  wait(1s)
  tab.texts(css("a.row-link"))
}

test "the desk lists every card with its level, and counts them" with scenarios, test_tabs {
  play(() => {
    tab = busy_desk().open_tab("/desk")
    expect names(tab)
      == ["André Fortuin", "bongi Dube", "Head librarian", "Lindiwe Sithole", "Zola Dube"]
    expect tab.texts(css("tbody .level-badge"))
      == ["Community", "Full", "Basic", "Basic", "Community"]
    expect tab.texts(css("tbody tr:first-child td"))
      == ["André Fortuin", "100003", "Community", "5 books", "0 books", "1 April 2027"]
    expect tab.texts(css(".stats dt")) == [
      "Basic cards", "Community cards", "Full cards", "Dropping soon", "Books out", "Books overdue",
    ]
    expect tab.texts(css(".stats dt + dd")) == ["2", "2", "1", "1", "0", "0"]
  })
}

test "the desk finds a card by name, number, level or when it drops" with scenarios, test_tabs {
  play(() => {
    tab = busy_desk().open_tab("/desk")
    tab.type("Name or card number", "dube")
    expect names(tab) == ["bongi Dube", "Zola Dube"]
    tab.type("Name or card number", "andre")
    expect names(tab) == ["André Fortuin"]
    tab.type("Name or card number", "100005")
    expect names(tab) == ["Lindiwe Sithole"]
      and tab.texts(css(".stats dt + dd")) == ["2", "2", "1", "1", "0", "0"]

    tab.visit("/desk?filter=level:1")
    expect names(tab) == ["André Fortuin", "Zola Dube"]
    tab.click("Only those dropping soon")
    expect names(tab) == ["Zola Dube"]
    tab.visit("/desk?sort=last_day")
    expect names(tab)[..3] == ["Zola Dube", "André Fortuin", "bongi Dube"]
    tab.visit("/desk?sort=number")
    expect names(tab)[..3] == ["Head librarian", "Zola Dube", "André Fortuin"]
    tab.visit("/desk?sort=-level")
    expect names(tab)[0] == "bongi Dube"
  })
}

test "the desk counts the books that are out and overdue, and finds whose are overdue"
    with scenarios, test_tabs {
  play(() => {
    head = busy_desk()
    (zola, andre, bongi) = ("100002", "100003", "100004")
    lend_all(head, zola, ["Z1", "Z2"])
    lend_all(head, bongi, ["B1"])
    wait(24h)
    lend_all(head, zola, ["Z3"])
    lend_all(head, andre, ["A1", "A2"])
    wait(24h * 21)  // Those from the second day are due today.

    tab = head.open_tab("/desk?sort=-out")
    expect names(tab)[..3] == ["Zola Dube", "André Fortuin", "bongi Dube"]
    expect tab.texts(css("tbody td:nth-child(5)"))
      == ["3 books 2 overdue", "2 books", "1 book 1 overdue", "0 books", "0 books"]
    tab.click("Only those with overdue books")
    expect names(tab) == ["Zola Dube", "bongi Dube"]
    tab.click("Only those dropping soon")
    expect names(tab) == ["Zola Dube"] and tab.texts(css(".stats dt + dd"))[4..] == ["6", "3"]

    tab.focus("Barcode to return")
    for barcode in ["Z1", "Z2"] { scan(tab, barcode) }
    expect names(tab).is_empty() and tab.texts(css(".stats dt + dd"))[4..] == ["4", "1"]
  })
}

test "a card is flagged through its last day, and not after" with scenarios {
  play(() => {
    head = head_with_levels()
    _ = walk_in(head, "Zola Dube", [brought("school", "Luhlaza", "2027-03-01")])
    expect head.send(Server.desk.roll(Query {})).dropping_soon == 1
    wait(24h)
    expect head.send(Server.desk.roll(Query {})).dropping_soon == 0
  })
}

test "the second page starts where the first one ends" with scenarios, test_tabs {
  play(() => {
    head = head_with_levels()
    for n in 1..=26 { _ = walk_in(head, "Member {n}", []) }
    tab = head.open_tab("/desk")
    expect names(tab).size == 25 and names(tab)[24] == "Member 24"
    tab.visit("/desk?page=2")
    expect names(tab) == ["Member 25", "Member 26"]
  })
}

test "someone with no email address and no papers gets a card at the desk"
    with scenarios, test_tabs {
  play(() => {
    tab = invited("sam", :staff).0.open_tab("/")
    tab.click("Desk")
    tab.click("New card")
    tab.type(css("dialog input"), "Gogo Mahlangu")
    tab.click("Issue the card")
    expect tab.address() == "/desk/100003" and tab.texts(css("h1")) == ["Gogo Mahlangu"]
    expect tab.texts(css(".face .level")) == ["Basic"]
  })
}

test "the desk is shown cards with the same name before it issues another"
    with scenarios, test_tabs {
  play(() => {
    tab = busy_desk().open_tab("/desk")
    tab.click("New card")
    tab.type(css("dialog input"), "dube zola")
    expect tab.texts(css(".namesakes li")) == ["Zola Dube, card 100002"]
    tab.type(css("dialog input"), "Zola Khumalo")
    expect tab.count(css(".namesakes")) == 0
  })
}

test "a member can't list cards, open another's or issue one" with scenarios, test_tabs {
  play(() => {
    (_, ann) = (busy_desk(), joined("ann"))
    expect ann.send(Server.desk.roll(Query {})) fails e and e.kind is :forbidden
    expect ann.send(Server.desk.card("100002")) fails e and e.kind is :forbidden
    expect ann.send(Server.desk.issue("A friend")) fails e and e.kind is :forbidden
    tab = ann.open_tab("/desk/100002")
    expect not tab.screen().contains("Zola") and not tab.is_visible("Desk")
    expect tab.texts(css("h1")) == ["You don't have permission to do that."]
  })
}
