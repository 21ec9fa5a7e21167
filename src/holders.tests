import test_tabs { css }
import server/scenarios { anonymous, checkpoint }
import ./cards
import ./helpers/card_setup { brought, head_with_levels, number_of, report_on, walk_in }
import ./helpers/users { id_of, invited, joined, mailed_code, signed_in }
import ./main { play }
import ./people
import ./reset

test "someone who walked in is invited, and then sees the same card online"
    with scenarios, test_tabs {
  play(() => {
    head = head_with_levels()
    number = walk_in(head, "Gogo", [brought("school", "Luhlaza")])
    (tab, since) = (head.open_tab("/desk/{number}"), checkpoint())
    expect tab.is_visible("Issued on 1 March 2027, used only at the desk")
    tab.click("More")
    tab.click("Let them see it online")
    tab.type("Their email", "gogo@example.com")
    tab.click("Send a link")
    expect tab.is_visible("Issued on 1 March 2027, with an online account")

    anonymous().send(Server.reset.set_password(mailed_code("gogo", since), "a-password"))
    report = signed_in("gogo").send(Server.cards.mine())
    expect report.number == number and report.level.name == "Community"
  })
}

test "staff can't move a card to their own account or anyone else's, or take one over"
    with scenarios {
  play(() => {
    (head, ann, (sam, _)) = (head_with_levels(), joined("ann"), invited("sam", :staff))
    head.send(Server.people.invite("Bo", "bo@example.com", :member))
    number = walk_in(sam, "Sam's double", [brought("school", "Luhlaza")])
    for address in ["sam@example.com", "SAM@example.com", "ann@example.com", "bo@example.com"] {
      expect sam.send(Server.holders.invite(number, address)) fails e
        and e.message == "That address already belongs to another card."
    }

    expect sam.send(Server.holders.invite(number_of(ann), "sams-other@example.com")) fails e
      and e.message == "This card already has an account."
    expect ann.send(Server.holders.invite(number, "anns-other@example.com")) fails e
      and e.kind is :forbidden
  })
}

test "an invitation to the wrong address is withdrawn, and the card keeps its evidence"
    with scenarios {
  play(() => {
    (head, since) = (head_with_levels(), checkpoint())
    number = walk_in(head, "Gogo", [brought("school", "Luhlaza")])
    head.send(Server.holders.invite(number, "typo@example.com"))
    code = mailed_code("typo", since)
    head.send(Server.people.withdraw(id_of(head, "typo")))
    expect anonymous().send(Server.reset.set_password(code, "a-password")) fails _
    head.send(Server.holders.invite(number, "gogo@example.com"))
    expect report_on(head, number).level.name == "Community"
  })
}

test "staff correct a name, but not their own, and members can't" with scenarios, test_tabs {
  play(() => {
    (head, ann) = (head_with_levels(), joined("ann"))
    tab = head.open_tab("/desk/{number_of(ann)}")
    tab.click("More")
    tab.click("Correct the name")
    tab.type("Name", "Ann Adams")
    tab.click("Save")
    expect tab.texts(css("h1")) == ["Ann Adams"]

    for (holder, name) in [(copy ann, "Ann Adams"), (copy head, "Head librarian")] {
      renaming = Server.holders.rename(number_of(holder), Edit.of(name, "Someone else"))
      expect holder.send(renaming) fails e and e.kind is :forbidden
    }
  })
}
