import test_tabs { open_tab }
import server/scenarios { TestClient, wait }
import ./account { join_by_form, joined }
import ./evidence { brought, number_of, record_all }
import ./kinds { KindDetails }
import ./levels { head_with_levels }
import ./main { play }
import ./suggestion { Paper }

test "whoever joins gets a card of their own" with scenarios, test_tabs {
  play(() => {
    _ = joined("ann")
    tab = open_tab("/")
    join_by_form(tab, "bo")
    expect tab.is_visible("bo, card 100003")
    tab.click("Sign out")
    expect tab.is_visible("Sign in") and not tab.is_visible("bo, card 100003")
  })
}

fn statuses(holder: TestClient) -> List<Status> {
  holder.send(Server.cards.mine()).evidence.reversed().map(it => it.status)
}

test "two letters from one source count as one, however it's spelled" with scenarios {
  play(() => {
    (head, ann) = (head_with_levels(), joined("ann"))
    record_all(head, ann, [
      brought("letter", "St. Mary's Church", "2027-06-30"),
      brought("letter", "st marys church", "2027-09-30"),
      brought("letter", "ST MARY’S CHURCH", "2027-09-30"),
    ])

    expect ann.send(Server.cards.mine()).level.name == "Basic"
    expect statuses(ann) == [:repeat, :counts, :repeat]
    record_all(head, ann, [brought("letter", "Street committee")])
    expect ann.send(Server.cards.mine()).level.name == "Community"
  })
}

test "withdrawn evidence stops counting, and what it repeated takes its place" with scenarios {
  play(() => {
    (head, ann) = (head_with_levels(), joined("ann"))
    record_all(head, ann, [
      brought("school", "Luhlaza", "2027-06-30"),
      brought("school", "Luhlaza"),
    ])
    head.send(Server.evidence.withdraw(number_of(ann), 2, "The wrong card"))
    expect statuses(ann) == [:counts, :withdrawn]
    expect ann.send(Server.cards.mine()).drop?.last_day == time.Date.parse("2027-06-30")
    head.send(Server.evidence.withdraw(number_of(ann), 1, "The wrong card"))
    expect ann.send(Server.cards.mine()).level.name == "Basic"
  })
}

test "a card drops at midnight in Cape Town, after its last day" with scenarios {
  play(() => {
    (head, ann) = (head_with_levels(), joined("ann"))
    record_all(head, ann, [brought("school", "Luhlaza", "2027-03-01")])
    wait(12h + 50m)  // It's now about 23:50 there.
    expect ann.send(Server.cards.mine()).level.name == "Community"
    wait(20m)
    expect ann.send(Server.cards.mine()).level.name == "Basic" and statuses(ann) == [:expired]
  })
}

test "evidence that no level asks for is kept, and says so" with scenarios {
  play(() => {
    (head, ann) = (head_with_levels(), joined("ann"))
    payslip = head.send(Server.kinds.add(KindDetails { name: "Payslip" }))
    record_all(head, ann, [brought(payslip, "A shop")])
    expect statuses(ann) == [:not_asked_for]
  })
}

type Small = Int where 0 <= it <= 2

// The proofs are about plain items. This covers the way there from the desk, and back to the
// report.
test "whatever is recorded, a card never goes down or drops sooner" (
  papers: [(Paper, Small, Small); 6],
) with scenarios {
  play(() => {
    (head, ann) = (head_with_levels(), joined("ann"))
    for (paper, source, month) in papers {
      before = ann.send(Server.cards.mine())
      record_all(head, ann, [brought(paper.name, "Source {source}", "2027-0{month + 3}-01")])
      after = ann.send(Server.cards.mine())
      expect after.level.rank >= before.level.rank and after.level.limit >= before.level.limit
      if after.level == before.level and after.drop is some(later) {
        expect before.drop is some(earlier) and earlier.last_day <= later.last_day
      }
    }
  })
}
