import test_tabs { css, open_tab }
import server/scenarios { TestClient, becomes_true, wait }
import ./evidence
import ./helpers/card_setup { brought, details_for, head_with_levels, number_of, record_all }
import ./helpers/midnight { wait_for_last_minute_of }
import ./helpers/users { join_by_form, joined }
import ./kinds { KindDetails }
import ./levels
import ./main { play }
import ./suggestion { Paper }

test "whoever joins gets a basic card of their own" with scenarios, test_tabs {
  play(() => {
    _ = (head_with_levels(), joined("ann"))
    tab = open_tab("/")
    join_by_form(tab, "bo")
    expect tab.texts(css(".face .level")) == ["Basic"]
      and tab.is_visible("Borrow 2 books at a time")
    expect tab.is_visible("No. 100003") and tab.is_visible("Nothing has been recorded yet.")
    expect tab.is_visible("Everyone qualifies for the Basic card, with no evidence at all.")
    expect tab.texts(css(".goal h2")) == ["Next: Community"]
    expect tab.texts(css(".goal li")) == ["1 × School reference"]
    tab.click("Sign out")
    expect tab.is_visible("Sign in") and not tab.is_visible("No. 100003")
  })
}

fn statuses(holder: TestClient) -> List<Status> {
  holder.send(Server.cards.mine()).evidence.reversed().map(it => it.status)
}

test "two letters from one source count as one, however it's spelled" with scenarios {
  play(() => {
    (head, ann) = (head_with_levels(), joined("ann"))
    record_all(head, ann, [
      brought("letter", "St. Mary's Church", "2027-06-30"),
      brought("letter", "st marys church", "2027-09-30"),
      brought("letter", "ST MARY’S CHURCH", "2027-09-30"),
    ])

    expect ann.send(Server.cards.mine()).level.name == "Basic"
    expect statuses(ann) == [:repeat, :counts, :repeat]
    record_all(head, ann, [brought("letter", "Street committee")])
    expect ann.send(Server.cards.mine()).level.name == "Community"
  })
}

test "withdrawn evidence stops counting, and what it repeated takes its place" with scenarios {
  play(() => {
    (head, ann) = (head_with_levels(), joined("ann"))
    record_all(head, ann, [
      brought("school", "Luhlaza", "2027-06-30"),
      brought("school", "Luhlaza"),
    ])
    head.send(Server.evidence.withdraw(number_of(ann), 2, "The wrong card"))
    expect statuses(ann) == [:counts, :withdrawn]
    expect ann.send(Server.cards.mine()).drop?.last_day == time.Date.parse("2027-06-30")
    head.send(Server.evidence.withdraw(number_of(ann), 1, "The wrong card"))
    expect ann.send(Server.cards.mine()).level.name == "Basic"
  })
}

test "a card drops at midnight in Cape Town, after its last day" with scenarios {
  play(() => {
    (head, ann) = (head_with_levels(), joined("ann"))
    record_all(head, ann, [brought("school", "Luhlaza", "2027-03-01")])
    wait_for_last_minute_of("2027-03-01")
    expect ann.send(Server.cards.mine()).level.name == "Community"
    wait(1m)
    expect ann.send(Server.cards.mine()).level.name == "Basic" and statuses(ann) == [:expired]
  })
}

test "evidence that no level asks for is kept, and says so" with scenarios {
  play(() => {
    (head, ann) = (head_with_levels(), joined("ann"))
    payslip = head.send(Server.kinds.add(KindDetails { name: "Payslip" }))
    record_all(head, ann, [brought(payslip, "A shop")])
    expect statuses(ann) == [:not_asked_for]
  })
}

test "a card that's three items short is told to bring three" with scenarios {
  play(() => {
    (head, ann) = (head_with_levels(), joined("ann"))
    head.send(Server.levels.add(details_for("Learner", 3, [["bill", "clinic", "clinic"]])))
    next = ann.send(Server.cards.mine()).next else panic("there's a higher level")
    expect next.level.name == "Learner" and next.fewest == 3
    expect next.choices == [["Utility bill", "Clinic card", "Clinic card"]]
  })
}

test "a Full card that drops straight to Basic is told how to stay Full" with scenarios {
  play(() => {
    (head, ann) = (head_with_levels(), joined("ann"))
    record_all(head, ann, [brought("identity", "Home Affairs", ""), brought("bill", "The City")])
    ending = ann.send(Server.cards.mine()).drop else panic("the bill expires")
    expect ending.to.name == "Basic" and ending.to_keep.level.name == "Full"
    expect ending.to_keep.choices == [["Utility bill"]]
  })
}

type Small = Int where 0 <= it <= 2

// The proofs are about plain items. This covers the way there from the desk, and back to the
// report.
test "whatever is recorded, a card never goes down or drops sooner" (
  papers: [(Paper, Small, Small); 6],
) with scenarios {
  play(() => {
    (head, ann) = (head_with_levels(), joined("ann"))
    for (paper, source, month) in papers {
      before = ann.send(Server.cards.mine())
      record_all(head, ann, [brought(paper.name, "Source {source}", "2027-0{month + 3}-01")])
      after = ann.send(Server.cards.mine())
      expect after.level.rank >= before.level.rank and after.level.limit >= before.level.limit
      if after.level == before.level and after.drop is some(later) {
        expect before.drop is some(earlier) and earlier.last_day <= later.last_day
      }
    }
  })
}

// ## Through the page

test "a member sees their level, when it drops, and the fewest items for the next"
    with scenarios, test_tabs {
  play(() => {
    (head, ann) = (head_with_levels(), joined("ann"))
    record_all(head, ann, [
      brought("letter", "St Mary's", "2027-12-31"),
      brought("letter", "st marys", "2027-04-15"),
      brought("affidavit", "Harare police", "2027-03-10"),
      brought("clinic", "Site B clinic", "2027-03-21"),
      brought("identity", "Home Affairs", ""),
    ])

    tab = ann.open_tab("/")
    expect tab.texts(css(".face .level")) == ["Community"]
    expect tab.is_visible("Borrow 5 books at a time")

    // The affidavit expires first, but the clinic card takes its place.
    expect tab.texts(css(".lasting.soon h2")) == ["Community until 21 March 2027"]
    expect tab.is_visible(
      "That's in 20 days. After that it drops to Basic, with 2 books at a time."
    )
    expect tab.texts(css(".lasting li")) == [
      "1 × Community letter",
      "or 1 × Clinic card",
      "or 1 × Affidavit",
      "or 1 × School reference",
    ]

    expect tab.texts(css(".lasting small"))
      == ["Another Community letter from St Mary's won't help."]

    expect tab.is_visible("Next: Full")
      and tab.is_visible("1 more item, to borrow 10 books at a time")
    expect tab.texts(css(".goal li")) == ["1 × Community letter", "or 1 × Utility bill"]
    expect tab.texts(css(".goal small")) == ["Another Community letter from St Mary's won't help."]

    expect tab.texts(css(".evidence .what")) == [
      "ID or permit from Home Affairs",
      "Clinic card from Site B clinic",
      "Affidavit from Harare police",
      "Community letter from St Mary's",
      "Community letter from st marys",
    ]
    expect tab.texts(css(".evidence .expiry")) == [
      "Doesn't expire",
      "Until 21 March 2027",
      "Until 10 March 2027",
      "Until 31 December 2027",
      "Until 15 April 2027",
    ]
    expect tab.texts(css(".evidence .badge"))
      == ["Counts", "Counts", "Counts", "Counts", "Same source, counted once"]
  })
}

test "a member is told how long an item has to count, for it to keep their level"
    with scenarios, test_tabs {
  play(() => {
    (head, ann) = (head_with_levels(), joined("ann"))
    record_all(head, ann, [
      brought("clinic", "Site B", "2027-08-31"),
      brought("letter", "St Mary's"),
    ])

    tab = ann.open_tab("/")
    expect tab.texts(css(".lasting li")).has("or 1 × Affidavit")
    expect tab.is_visible("To keep it for longer, bring what will still count after 31 August 2027")
    expect tab.is_visible("Some kinds only count for a few months, so come nearer the time.")

    // Whichever of the advised kinds they bring, it helps just if it meets that condition.
    expires = each("2027-08-31", "2027-09-01")
    kind = each("letter", "clinic", "affidavit", "school")
    record_all(head, ann, [brought(kind, "Another", expires)])
    expect ann.send(Server.cards.mine()).drop?.last_day == time.Date.parse(expires)
  })
}

test "a member who needs two letters is told that they need two sources" with scenarios, test_tabs {
  play(() => {
    (head, ann) = (head_with_levels(), joined("ann"))
    record_all(head, ann, [brought("school", "Luhlaza")])
    tab = ann.open_tab("/")
    expect tab.is_visible("2 more items, to borrow 10 books at a time")
    expect tab.texts(css(".goal li"))
      == ["2 × Community letter", "or 1 × ID or permit + 1 × Utility bill"]
    expect tab.texts(css(".goal small")) == ["Two of a kind have to come from different sources."]
  })
}

test "a member is told when a higher card is just as close" with scenarios, test_tabs {
  play(() => {
    (head, ann) = (head_with_levels(), joined("ann"))
    record_all(head, ann, [brought("identity", "Home Affairs", "")])
    tab = ann.open_tab("/")
    expect tab.texts(css(".goal h2")) == ["Next: Community", "Or go straight to: Full"]
    expect tab.texts(css(".goal li")) == ["1 × School reference", "1 × Utility bill"]

    // This level is higher still, but it's further off.
    head.send(Server.levels.add(details_for("Scholar", 20, [["school", "school"]])))
    expect ann.send(Server.cards.mine()).shortcut?.level.name == "Full"
  })
}

test "a card that drops falls to the best level that's left" with scenarios, test_tabs {
  play(() => {
    (head, ann) = (head_with_levels(), joined("ann"))
    record_all(head, ann, [
      brought("identity", "Home Affairs", ""),
      brought("bill", "The City", "2027-04-01"),
      brought("school", "Luhlaza"),
    ])

    tab = ann.open_tab("/")
    expect tab.is_visible("This is the highest level") and tab.count(css(".soon")) == 0
    expect tab.is_visible("Full until 1 April 2027")
    expect tab.is_visible("After that it drops to Community, with 5 books at a time.")
    expect tab.texts(css(".lasting li")) == ["1 × Utility bill"]
  })
}

test "an open screen follows the desk, and the calendar" with scenarios, test_tabs {
  play(() => {
    (head, ann) = (head_with_levels(), joined("ann"))
    wait_for_last_minute_of("2027-03-01")
    tab = ann.open_tab("/")
    record_all(head, ann, [brought("school", "Luhlaza", "2027-03-01")])
    expect becomes_true(5s, () => tab.has_text(css(".lasting"), "That's today."))
    wait(2m)
    expect tab.texts(css(".face .level")) == ["Basic"] and tab.is_visible("Expired")
  })
}
