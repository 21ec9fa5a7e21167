import test_tabs { css }
import server/scenarios { TestClient }
import ./evidence
import ./helpers/card_setup { brought, head_with_levels, report_on, walk_in }
import ./helpers/users { invited, joined }
import ./main { play }

fn level_of(staff: TestClient, number: Str) -> Text { report_on(staff, number).level.name }

fn with_letters_from(staff: TestClient, names: [Text]) -> Text {
  walk_in(staff, "Someone", names.map(name => brought("letter", name)))
}

// Earlier builds took the key from the name as it was typed, and saved the name trimmed.
test "what's trimmed from a name makes no difference to its key" (name: Text) {
  for blank in ["", " ", "\t", "\u{a0}", "\u{2003}", "\u{3000}", "\u{feff}"] {
    expect key_for("{blank}{name}{blank}") == key_for(unicode.trim(name))
  }
}

test "one source has one key, however it's typed" {
  typed = each(
    "Ward 18",
    "WARD-18",
    "𝐖𝐚𝐫𝐝 ⑱",
    "ward18.",
    "Wárd 18",
    "Wa\u{301}rd 18",
    "Ｗａｒｄ １８",
    "Ward\u{200b} 18",
  )
  expect key_for(typed) == "ward18"
}

test "names in other scripts are different sources, and not blank ones" {
  keys = ["مسجد النور", "مسجد السلام", "ቤተ ክርስቲያን", "教会"].map(name => key_for(name))
  expect Set.of(keys).size == 4 and not keys.has("")
}

test "the head librarian merges two names for a source, and separates them again"
    with scenarios, test_tabs {
  play(() => {
    head = head_with_levels()
    both = with_letters_from(head, ["St Mary's", "Father Peter", "st marys"])
    unrelated = with_letters_from(head, ["St Mary's", "Ward 18"])
    tab = head.open_tab("/sources")
    expect tab.texts(css("tbody td:first-child")) == ["Father Peter", "St Mary's", "Ward 18"]
    expect tab.texts(css("tbody td:nth-child(3)")) == ["1", "2", "1"]

    tab.click("Merge Father Peter")
    tab.type("Father Peter is the same as", "mary")
    tab.click(css("[role=option]", text: "St Mary's"))
    tab.click("Merge them")
    expect tab.texts(css("tbody td:nth-child(2)")) == ["St Mary's", "", ""]
    expect level_of(head, both) == "Basic" and level_of(head, unrelated) == "Community"

    tab.click("Separate Father Peter")
    expect level_of(head, both) == "Community"
  })
}

test "a name is merged into a source by either of that source's names" with scenarios {
  play(() => {
    head = head_with_levels()
    number = with_letters_from(head, ["a", "b", "c"])
    head.send(Server.sources.merge("a", "b"))
    expect head.send(Server.sources.merge("b", "c")) fails e
      and e.message.starts_with("Other names are merged into this one.")
    expect head.send(Server.sources.merge("a", "c")) fails e
      and e.message.starts_with("This has already been merged into another source.")
    expect level_of(head, number) == "Community"

    head.send(Server.sources.merge("c", each("a", "b")))
    expect level_of(head, number) == "Basic"
    expect head.send(Server.sources.merge("c", "a")) fails e
      and e.message == "Those already count as one source."
    expect head.send(Server.sources.merge("a", "d")) fails e and e.kind is :not_found
  })
}

test "a mistaken merge that's separated leaves every card as it was" with scenarios {
  play(() => {
    head = head_with_levels()
    one_source = with_letters_from(head, ["St Mary's", "Father Peter"])
    two_sources = with_letters_from(head, ["Ward 18", "Father Peter"])
    head.send(Server.sources.merge("fatherpeter", "stmarys"))

    (key, into) = each(("ward18", "stmarys"), ("stmarys", "ward18"), ("fatherpeter", "ward18"))
    is_merged = head.post_call(Server.sources.merge(key, into)).status() == 200
    expect is_merged == (key == "ward18")
    if is_merged { head.send(Server.sources.separate(key)) }
    expect level_of(head, one_source) == "Basic" and level_of(head, two_sources) == "Community"
  })
}

test "the desk is offered the sources that are in use, with the most used first"
    with scenarios, test_tabs {
  play(() => {
    head = head_with_levels()
    _ = with_letters_from(head, ["Site B mosque", "Site C church", "Ward 18", "Site C parish"])
    head.send(Server.sources.merge("sitecparish", "sitecchurch"))
    number = with_letters_from(head, ["Site typo", "Site C church"])
    head.send(Server.evidence.withdraw(number, 1, "A typo"))
    tab = head.open_tab("/desk/{number}")
    tab.click("Record evidence")
    tab.type("Source", "site")
    expect tab.texts(css("[role=option]")) == ["Site C church", "Site B mosque"]
    tab.click(css("[role=option]", text: "Site B mosque"))
    expect tab.value("Source") == "Site B mosque"
  })
}

test "desk staff can see the sources but not merge them, and members can do neither"
    with scenarios, test_tabs {
  play(() => {
    (head, (sam, _)) = (head_with_levels(), invited("sam", :staff))
    _ = with_letters_from(head, ["a", "b"])
    tab = sam.open_tab("/sources")
    expect tab.count(css("tbody tr")) == 2 and not tab.is_visible("Merge a")
    expect sam.send(Server.sources.merge("a", "b")) fails e and e.kind is :forbidden
    expect sam.send(Server.sources.separate("a")) fails e and e.kind is :forbidden
    expect joined("ann").send(Server.sources.list()) fails e and e.kind is :forbidden
  })
}
