import test_tabs { css }
import server/scenarios { TestClient }
import ./evidence
import ./helpers/card_setup { brought, details_for, head_with_levels, report_on, walk_in }
import ./helpers/lending { lend_all, loans_on }
import ./helpers/users { invited }
import ./levels
import ./main { play }

// Two people have Community by a school reference, one by letters, and one has only a letter.
fn head_with_members() -> TestClient {
  head = head_with_levels()
  for name in ["Ann", "Bo"] { _ = walk_in(head, name, [brought("school", "Luhlaza")]) }
  _ = walk_in(head, "Cy", [brought("letter", "St Mary's"), brought("letter", "Ward 18")])
  _ = walk_in(head, "Di", [brought("letter", "St Mary's")])
  head
}

test "the head librarian sees who a change would affect, before saving it"
    with scenarios, test_tabs {
  play(() => {
    head = head_with_members()
    tab = head.open_tab("/levels/edit/community")
    expect tab.texts(css(".impact")) == ["Nobody's limit would change today."]
    tab.click("Remove combination 4")
    expect tab.texts(css(".impact")) == ["2 people could borrow less than they can today."]
    tab.click(css("[aria-label='Combination 1'] [aria-label='One less Community letter']"))
    expect tab.texts(css(".impact"))
      == ["1 person could borrow more than they can today, and 2 people less."]
    expect report_on(head, "100002").level.name == "Community"

    tab.click("Save")
    expect report_on(head, "100002").level.name == "Basic"
    expect report_on(head, "100005").level.name == "Community"
  })
}

test "removing a level says how many would lose by it" with scenarios, test_tabs {
  play(() => {
    tab = head_with_members().open_tab("/levels/edit/community")
    tab.click("Remove this level")
    expect tab.has_text(css("dialog"), "3 people could borrow less than they can today.")
  })
}

test "a new level is compared too, and only for the head librarian" with scenarios {
  play(() => {
    asking = Server.impact.of_saving(none, details_for("Learner", 7, [["school"]]))
    expect head_with_members().send(asking) == Impact { gain: 2 }
    expect invited("sam", :staff).0.send(asking) fails e and e.kind is :forbidden
  })
}

test "a new limit counts as a change, and a level that nobody has earned doesn't" with scenarios {
  play(() => {
    head = head_with_members()
    smaller = LevelDetails { ..head.send(Server.levels.details("community")), limit: 4 }
    expect head.send(Server.impact.of_saving("community", smaller)) == Impact { lose: 3 }
    expect head.send(Server.impact.of_saving(none, details_for("Payer", 3, [["bill"]])))
      == Impact {}
  })
}

// Three Community cards have 3, 4 and 5 books out, and one that has dropped to Basic has 3.
fn borrowers(head: TestClient) -> List<Text> {
  var numbers = List<Text>()
  for count in [3, 4, 5, 3] {
    number = walk_in(head, "Reader", [brought("school", "Luhlaza")])
    for n in 0..count { lend_all(head, number, ["{number}-{n}"]) }
    numbers.push(number)
  }

  head.send(Server.evidence.withdraw(numbers[3], 1, "A mistake"))
  numbers
}

test "a preview counts the cards that would go over their limit, which then keep their books"
    with scenarios, test_tabs {
  play(() => {
    head = head_with_levels()
    numbers = borrowers(head)
    lent = numbers.flat_map(number => loans_on(head, number))
    tab = head.open_tab("/levels/edit/community")
    tab.type("Books at a time", "4")
    expect tab.texts(css(".impact"))
      == ["3 people could borrow less than they can today. 1 card would go over its limit."]
    tab.type("Books at a time", "3")
    expect tab.texts(css(".impact"))
      == ["3 people could borrow less than they can today. 2 cards would go over their limit."]

    tab.click("Save")
    expect report_on(head, numbers[0]).level.limit == 3
    expect lent.size == 15 and numbers.flat_map(number => loans_on(head, number)) == lent
  })
}

test "removing a level counts them too, and a card that's over already is left out"
    with scenarios, test_tabs {
  play(() => {
    head = head_with_levels()
    _ = borrowers(head)
    tab = head.open_tab("/levels/edit/community")
    tab.click("Remove this level")
    expect tab.has_text(css("dialog"), "3 cards would go over their limit.")

    // The head librarian's own card is Basic too.
    smaller = LevelDetails { ..head.send(Server.levels.details("basic")), limit: 1 }
    expect head.send(Server.impact.of_saving("basic", smaller)) == Impact { lose: 2 }
  })
}
