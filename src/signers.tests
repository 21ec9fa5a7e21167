// Who recorded or withdrew an item, as the desk and the card's holder are shown it.
import calls { Edit }
import test_tabs { css, in_row }
import server/scenarios { TestClient }
import ./cards
import ./evidence
import ./helpers/card_setup { brought, head_with_levels, number_of, walk_in }
import ./helpers/users { invited, joined }
import ./holders
import ./main { play }

fn rename(staff: TestClient, holder: TestClient, name: Str) {
  card = holder.send(Server.cards.mine())
  _ = staff.send(Server.holders.rename(card.number, Edit.of(card.name, name)))
}

// They have cards 100002 and 100003.
fn two_sams(head: TestClient) -> List<TestClient> {
  sams = ["sam-a", "sam-b"].map(name => invited(name, :staff).0)
  for sam in sams { rename(head, sam, "Sam") }
  sams
}

test "the desk can tell two staff called Sam apart, and a member only gets their names"
    with scenarios, test_tabs {
  play(() => {
    head = head_with_levels()
    (sams, ann) = (two_sams(head), joined("ann"))
    sams[0].send(Server.evidence.record(number_of(ann), brought("letter", "St Mary's")))
    sams[1].send(Server.evidence.withdraw(number_of(ann), 1, "A mistake"))
    (first, second) = each(("Sam", "Sam"), ("Samuel", "Sam"), ("Sam", "Samantha"))
    rename(head, sams[0], first)
    rename(head, sams[1], second)

    desk_tab = head.open_tab("/desk/{number_of(ann)}")
    expect desk_tab.texts(css(".evidence small")) == [
      "Recorded by {first} (card 100002) on 1 March 2027",
      "Withdrawn by {second} (card 100003) on 1 March 2027: A mistake",
    ]

    phone = ann.open_tab("/", browser: "phone")
    expect phone.texts(css(".evidence small"))
      == ["Recorded by {first} on 1 March 2027", "Withdrawn by {second} on 1 March 2027: A mistake"]

    expect phone.received_text().contains("100004")
    for number in ["100002", "100003"] { expect not phone.received_text().contains(number) }

    desk_tab.click("card 100003")
    expect desk_tab.address() == "/desk/100003"
  })
}

test "a card that's printed for its holder has only the staff's names" with scenarios, test_tabs {
  set_time_limit(2m)  // Print styles need Chromium.
  play(() => {
    head = head_with_levels()
    tab = head.open_tab("/desk/{walk_in(head, "Gogo", [brought("letter", "St Mary's")])}")
    tab.set_printing(true)
    expect tab.texts(css(".evidence small")) == ["Recorded by Head librarian on 1 March 2027"]
  })
}

type Clerk = Int where 0 <= it <= 2
type Deed = record(Clerk) | withdraw(Clerk, at: u8) | rename(Clerk, to_sam: Bool)
type Deeds = List<Deed> where it.size <= 8

test "whatever staff are called, each item leads the desk to whoever handled it" (
  first: Clerk,
  deeds: Deeds,
) with scenarios, test_tabs {
  set_time_limit(2m)
  play(() => {
    head = head_with_levels()
    (clerks, number) = (two_sams(head) + [copy head], walk_in(head, "Gogo", []))
    var handled_by = List<List<Clerk>>()
    for deed in [Deed.record(first)] + deeds {
      match deed {
        :record(clerk) => {
          clerks[clerk].send(
            Server.evidence.record(number, brought("letter", "Ward {handled_by.size}"))
          )
          handled_by.push([clerk])
        }
        :withdraw(clerk, choice) => {
          at = Int(choice) % handled_by.size
          if handled_by[at].size > 1 { continue }
          clerks[clerk].send(Server.evidence.withdraw(number, at + 1, "A mistake"))
          handled_by[at].push(clerk)
        }
        :rename(clerk, to_sam) => rename(
          clerks[(clerk + 1) % 3],
          clerks[clerk],
          if to_sam { "Sam" } else { "Sam (card 100001)" },
        )
      }
    }

    tab = head.open_tab("/desk/{number}")
    for at, handlers in handled_by {
      numbers = handlers.map(clerk => number_of(clerks[clerk]))
      row: Text = "Community letter from Ward {at}"
      expect tab.texts(in_row(row, css("a"))) == numbers.map(it => Text("card {it}"))
    }
  })
}
