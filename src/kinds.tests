import test_tabs { css, open_tab }
import server/scenarios
import ./helpers/users { invited, signed_in }
import ./main { play }

test "the head librarian adds, edits and retires a kind, and visitors see what's accepted"
    with scenarios, test_tabs {
  play(() => {
    tab = signed_in("admin").open_tab("/levels")
    tab.click("Add a kind")
    tab.type("Name", "Letter")
    tab.type("Most months that it counts for", "12")
    tab.click("Add")
    tab.click("Edit Letter")
    tab.type("Name", "Community letter")
    tab.type("Where to get it", "Ask your street committee.")
    tab.click("Save")

    visitor = open_tab("/levels", browser: "phone")
    expect visitor.texts(css(".kinds strong")) == ["Community letter"]
    expect visitor.is_visible("Ask your street committee.")
    expect visitor.is_visible("Counts for up to 12 months")
    expect not visitor.is_visible("Add a kind")

    tab.click("Retire Community letter")
    expect tab.is_visible("No longer accepted")
    visitor.reload()
    expect visitor.count(css(".kinds li")) == 0
  })
}

test "two kinds can't share a name" with scenarios {
  play(() => {
    head = signed_in("admin")
    _ = head.send(Server.kinds.add(KindDetails { name: "Letter" }))
    expect head.send(Server.kinds.add(KindDetails { name: " LETTER" })) fails e
      and e.message == "There's already a kind of evidence with that name."
  })
}

test "editing a kind can't take another's name, bring it back or undo a later edit" with scenarios {
  play(() => {
    (head, note) = (signed_in("admin"), KindDetails { name: "Note" })
    _ = head.send(Server.kinds.add(KindDetails { name: "Letter" }))
    id = head.send(Server.kinds.add(note))
    head.send(Server.kinds.set_retired(id, true))
    expect head.send(Server.kinds.update(id, Edit.of(note, KindDetails { name: "letter" }))) fails e
      and e.message == "There's already a kind of evidence with that name."

    edited = KindDetails { ..note, max_months: 3 }
    _ = head.send(Server.kinds.update(id, Edit.of(note, edited)))
    late = Edit.of(note, KindDetails { ..note, hint: "Ask anyone." })
    expect head.send(Server.kinds.update(id, late)) fails e and e.code == "changed_elsewhere"
    expect head.send(Server.kinds.list())[1] == ListedKind { id, details: edited, is_retired: true }
  })
}

test "desk staff can't define evidence" with scenarios {
  play(() => {
    (letter, (sam, _)) = (KindDetails { name: "Letter" }, invited("sam", :staff))
    id = signed_in("admin").send(Server.kinds.add(letter))
    expect sam.send(Server.kinds.add(KindDetails { name: "Note" })) fails e
      and e.message == "Only the head librarian can do that."
    expect sam.send(Server.kinds.update(id, Edit.of(letter, letter))) fails e
      and e.kind is :forbidden
    expect sam.send(Server.kinds.set_retired(id, true)) fails e and e.kind is :forbidden
  })
}
