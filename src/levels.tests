import test_tabs { css, open_tab }
import server/scenarios { TestClient }
import ../share/ladder { level }
import ./helpers/card_setup { details_for, head_with_levels }
import ./helpers/users { invited, signed_in }
import ./main { play }

test "a new library has only the basic card, until it takes the suggested levels"
    with scenarios, test_tabs {
  play(() => {
    visitor = open_tab("/levels", browser: "phone")
    expect visitor.texts(css(".level-tile h2")) == ["Basic"]
    expect not visitor.is_visible("Start with the suggested levels")

    signed_in("admin").open_tab("/levels").click("Start with the suggested levels")
    visitor.reload()
    expect visitor.texts(css(".level-tile h2")) == ["Basic", "Community", "Full"]
    expect visitor.texts(css(".level-tile hgroup p"))
      == ["Borrow 2 books at a time", "Borrow 5 books at a time", "Borrow 10 books at a time"]
    expect visitor.texts(css(".rank-2 .choices li")) == [
      "2 × Community letter + 1 × School reference",
      "or 2 × Community letter + 1 × ID or permit",
      "or 1 × ID or permit + 1 × Utility bill",
    ]
  })
}

test "the suggested levels can't replace the library's own" with scenarios {
  play(() => {
    expect head_with_levels().send(Server.levels.start_from_suggestion()) fails e
      and e.message == "The library already has evidence of its own."
  })
}

test "the suggested levels keep a basic card that has been changed" with scenarios {
  play(() => {
    head = signed_in("admin")
    change = Edit.of(details_for("Basic", 2, []), details_for("Reader", 3, []))
    _ = head.send(Server.levels.update("basic", change))
    expect level_names(head_with_levels()) == ["Reader", "Community", "Full"]
  })
}

test "the suggested levels are refused, and leave nothing, if they clash with the basic card"
    with scenarios {
  play(() => {
    (head, clashing) = (
      signed_in("admin"),
      each(details_for("full", 2, []), details_for("Basic", 5, []), details_for("Basic", 7, [])),
    )
    _ = head.send(Server.levels.update("basic", Edit.of(details_for("Basic", 2, []), clashing)))
    expect head.send(Server.levels.start_from_suggestion()) fails e and e.kind is :invalid
    expect level_names(head).size == 1 and head.send(Server.kinds.list()).is_empty()
  })
}

test "a kind can't be retired while a level asks for it" with scenarios {
  play(() => {
    expect head_with_levels().send(Server.kinds.set_retired("letter", true)) fails e
      and e.message.starts_with("A level still asks for that.")
  })
}

fn level_names(client: TestClient) -> List<Text> {
  client.send(Server.levels.scheme()).ladder.levels.map(it => Text(it.name))
}

test "the head librarian adds a level, which takes its place by its limit"
    with scenarios, test_tabs {
  play(() => {
    tab = head_with_levels().open_tab("/levels")
    tab.click("Add a level")
    tab.type("Name", "Learner")
    tab.type("Books at a time", "7")
    tab.click("Add a combination")
    tab.click("Save")
    expect tab.has_text(css("form"), "A combination needs from 1 to 20 items of evidence.")

    tab.type("Add evidence to combination 1", "school")
    tab.type("Add evidence to combination 1", "clinic")
    tab.click("One more School reference")
    tab.click("One more Clinic card")
    tab.click("One less Clinic card")
    tab.click("Save")
    expect tab.texts(css(".level-tile h2")) == ["Basic", "Community", "Learner", "Full"]
    expect tab.texts(css(".rank-2 .choices li")) == ["1 × Clinic card + 2 × School reference"]
  })
}

test "the head librarian changes a level, and removes another" with scenarios, test_tabs {
  play(() => {
    tab = head_with_levels().open_tab("/levels")
    tab.click("Edit the Full level")
    tab.click("Remove combination 2")
    tab.click("Save")
    expect tab.texts(css(".rank-2 .choices li"))
      == ["2 × Community letter + 1 × School reference", "or 1 × Utility bill + 1 × ID or permit"]

    tab.click("Edit the Community level")
    tab.click("Remove this level")
    tab.click("Remove it")
    expect tab.texts(css(".level-tile h2")) == ["Basic", "Full"]
  })
}

test "the basic card can be renamed, but always stays the lowest and asks for nothing"
    with scenarios {
  play(() => {
    head = head_with_levels()
    basic = head.send(Server.levels.details("basic"))
    demanding = Edit.of(basic, details_for("Basic", 2, [["letter"]]))
    expect head.send(Server.levels.update("basic", demanding)) fails e
      and e.message == "Everyone gets the basic card, so it can't ask for evidence."
    expect head.send(
      Server.levels.update("basic", Edit.of(basic, details_for("Basic", 6, [])))
    ) fails e and e.message == "The basic card has to have the lowest limit."
    expect head.send(Server.levels.remove("basic", Seen.of(basic))) fails e
      and e.message == "Everyone gets the basic card, so it can't be removed."
    _ = head.send(Server.levels.update("basic", Edit.of(basic, details_for("Reader", 3, []))))
    expect level_names(head) == ["Reader", "Community", "Full"]
  })
}

test "a level that makes no sense is refused, with the reason" with scenarios {
  play(() => {
    head = head_with_levels()
    twins = [Combination { id: 0, kinds: ["letter"] }, Combination { id: 0, kinds: ["bill"] }]
    for (wrong, reason) in [
      (LevelDetails { name: "New", limit: 7, combinations: twins }, "an id of its own"),
      (details_for("New", 7, []), "Add at least one combination"),
      (details_for("full", 7, [["letter"]]), "already a level with that name"),
      (details_for("New", 5, [["letter"]]), "The Community card already has that limit."),
      (details_for("New", 1, [["letter"]]), "The basic card has to have the lowest limit."),
      (details_for("New", 7, [["horoscope"]]), "the desk no longer accepts"),
    ] {
      expect head.send(Server.levels.add(wrong)) fails e and e.message.contains(reason)
    }
  })
}

test "a screen that's out of date can't overwrite or remove a level" with scenarios {
  play(() => {
    head = head_with_levels()
    seen = head.send(Server.levels.details("full"))
    _ = head.send(Server.levels.update("full", Edit.of(seen, LevelDetails { ..seen, limit: 12 })))
    late = Edit.of(seen, LevelDetails { ..seen, name: "Gold" })
    expect head.send(Server.levels.update("full", late)) fails e and e.code == "changed_elsewhere"
    expect head.send(Server.levels.remove("full", Seen.of(seen))) fails e
      and e.code == "changed_elsewhere"
  })
}

test "desk staff can't change the levels" with scenarios {
  play(() => {
    (full, (sam, _)) =
      (head_with_levels().send(Server.levels.details("full")), invited("sam", :staff))
    expect sam.send(Server.levels.add(details_for("New", 7, [["letter"]]))) fails e
      and e.kind is :forbidden
    expect sam.send(Server.levels.update("full", Edit.of(full, full))) fails e
      and e.kind is :forbidden
    expect sam.send(Server.levels.remove("full", Seen.of(full))) fails e and e.kind is :forbidden
  })
}

test "a visitor works out what card they'd get" with scenarios, test_tabs {
  play(() => {
    _ = head_with_levels()
    tab = open_tab("/", browser: "phone")
    tab.click("See what card you could get")
    expect tab.is_visible("You'd get Basic with 2 books at a time")
    for _ in 0..2 { tab.click("One more Community letter") }
    expect tab.is_visible("You'd get Community with 5 books at a time")
    expect tab.texts(css(".outcome li")) == ["1 × School reference", "or 1 × ID or permit"]
    tab.click("One more ID or permit")
    expect tab.is_visible("You'd get Full with 10 books at a time")
    expect tab.is_visible("That's the highest level.")
    tab.click("One less Community letter")
    expect tab.is_visible("You'd get Basic with 2 books at a time")
  })
}
