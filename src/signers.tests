// Who recorded or withdrew an item, as the desk and the card's holder are shown it.
import calls { Edit }
import test_tabs { css }
import server/scenarios { TestClient }
import ./account { joined }
import ./cards
import ./desk
import ./evidence { brought, number_of }
import ./holders
import ./levels { head_with_levels }
import ./main { play }
import ./people { invited }

fn rename(head: TestClient, holder: TestClient, name: Str) {
  card = holder.send(Server.cards.mine())
  _ = head.send(Server.holders.rename(card.number, Edit.of(card.name, name)))
}

// They have cards 100002 and 100003.
fn two_sams(head: TestClient) -> List<TestClient> {
  sams = ["sam-a", "sam-b"].map(name => invited(name, :staff).0)
  for sam in sams { rename(head, sam, "Sam") }
  sams
}

test "the desk can tell two staff called Sam apart, and a member only gets their names"
    with scenarios, test_tabs {
  play(() => {
    head = head_with_levels()
    (sams, ann) = (two_sams(head), joined("ann"))
    sams[0].send(Server.evidence.record(number_of(ann), brought("letter", "St Mary's")))
    sams[1].send(Server.evidence.withdraw(number_of(ann), 1, "A mistake"))
    (first, second) = each(("Sam", "Sam"), ("Samuel", "Sam"), ("Sam", "Samantha"))
    rename(head, sams[0], first)
    rename(head, sams[1], second)

    desk_tab = head.open_tab("/desk/{number_of(ann)}")
    expect desk_tab.texts(css(".evidence small")) == [
      "Recorded by {first} (card 100002) on 1 March 2027",
      "Withdrawn by {second} (card 100003) on 1 March 2027: A mistake",
    ]

    // A printed card goes home with its holder.
    desk_tab.set_printing(true)
    phone = ann.open_tab("/", browser: "phone")
    for tab in [copy desk_tab, copy phone] {
      expect tab.texts(css(".evidence small")) == [
        "Recorded by {first} on 1 March 2027",
        "Withdrawn by {second} on 1 March 2027: A mistake",
      ]
    }

    expect phone.received_text().contains("100004")
    for number in ["100002", "100003"] { expect not phone.received_text().contains(number) }

    desk_tab.set_printing(false)
    desk_tab.click("card 100003")
    expect desk_tab.address() == "/desk/100003"
  })
}
