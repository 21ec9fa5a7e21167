import server/scenarios { TestClient, anonymous, wait }
import ./account { joined }
import ./cards
import ./kinds { KindDetails }
import ./levels { head_with_levels }
import ./main { play }
import ./people { invited }

// A scene starts on 1 March 2027. An empty `expires` is for an item that never does.
pub fn brought(kind_id: Str, source: SourceName, expires: Str = "2027-12-31") -> NewEvidence {
  NewEvidence { kind_id, source, expires: time.Date.parse(expires) }
}

pub fn number_of(holder: TestClient) -> Text { holder.send(Server.cards.mine()).number }

// Has `staff` record each of these on the holder's card.
pub fn record_all(staff: TestClient, holder: TestClient, items: [NewEvidence]) {
  number = number_of(holder)
  for item in items { staff.send(Server.evidence.record(number, item)) }
}

test "staff can't record or withdraw their own evidence, but a colleague can" with scenarios {
  play(() => {
    (head, (sam, _)) = (head_with_levels(), invited("sam", :staff))
    (holder, colleague) = each((copy head, copy sam), (copy sam, copy head))
    (number, letter) = (number_of(holder), brought("letter", "St Mary's"))
    own_card = "That's your own card, so a colleague has to do this for you."
    expect holder.send(Server.evidence.record(number, letter)) fails e and e.message == own_card
    colleague.send(Server.evidence.record(number, letter))

    withdrawing = Server.evidence.withdraw(number, 1, "A mistake")
    expect holder.send(withdrawing) fails e and e.message == own_card
    colleague.send(withdrawing)
    expect colleague.send(withdrawing) fails e and e.message == "That has already been withdrawn."
  })
}

test "a member or a visitor can't record or withdraw evidence" with scenarios {
  play(() => {
    (head, ann, bo) = (head_with_levels(), joined("ann"), joined("bo"))
    record_all(head, ann, [brought("letter", "St Mary's")])
    for call in [
      Server.evidence.record(number_of(ann), brought("letter", "A friend")),
      Server.evidence.withdraw(number_of(ann), 1, "Out of spite"),
    ] {
      expect ann.send(call) fails e and e.kind is :forbidden
      expect bo.send(call) fails e and e.kind is :forbidden
      expect anonymous().send(call) fails e and e.kind is :signed_out
    }
  })
}

test "an expiry date runs from today to its kind's limit" with scenarios {
  play(() => {
    (head, ann) = (head_with_levels(), joined("ann"))
    record_all(head, ann, [
      brought("letter", "St Mary's", "2027-03-01"),
      brought("letter", "St Mary's", "2028-03-01"),
      brought("identity", "Home Affairs", ""),
      brought("identity", "Home Affairs", "9999-12-31"),
    ])

    for kind in ["letter", "identity"] {
      expect record_all(head, ann, [brought(kind, "St Mary's", "2027-02-28")]) fails e
        and e.message == "That date has passed, so this wouldn't count."
    }

    for expires in ["2028-03-02", ""] {
      expect record_all(head, ann, [brought("letter", "St Mary's", expires)]) fails e
        and e.message == "Enter a date within 12 months. It can't count for longer."
    }
  })
}

test "evidence needs a card, a kind that's accepted and a source with a name" with scenarios {
  play(() => {
    (head, ann) = (head_with_levels(), joined("ann"))
    retired = head.send(Server.kinds.add(KindDetails { name: "Payslip" }))
    head.send(Server.kinds.set_retired(retired, true))
    expect head.send(Server.evidence.record("999", brought("letter", "St Mary's"))) fails e
      and e.message == "There's no card with that number."
    for (wrong, reason) in [
      (brought("horoscope", "A paper"), "There's no such kind of evidence."),
      (brought(retired, "A shop"), "The library no longer accepts that kind of evidence."),
      (brought("letter", "???"), "Enter the source's name."),
    ] {
      expect record_all(head, ann, [wrong]) fails e and e.message == reason
    }
  })
}
