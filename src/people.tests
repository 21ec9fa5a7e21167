import tasks
import test_tabs { css }
import extra/data_table { Query }
import server/scenarios { anonymous, becomes_true, checkpoint, kill, start, wait }
import ./account { Me }
import ./cards
import ./desk
import ./helpers/users { id_of, invited, joined, mailed_code, signed_in }
import ./holders
import ./main { play }
import ./people
import ./reset

test "the head librarian invites someone as staff, demotes them, and disables them"
    with scenarios, test_tabs {
  play(() => {
    (office, since) = (signed_in("admin").open_tab("/"), checkpoint())
    office.click("Accounts")
    office.click("Invite someone")
    office.type("Their name", "ann")
    office.type("Their email", "ann@example.com")
    office.type("Their role", "staff")
    office.click("Invite")
    anonymous().send(Server.reset.set_password(mailed_code("ann", since), "a-password"))

    ann = signed_in("ann")
    expect ann.send(Server.people.list()).size == 2
    expect becomes_true(
      5s,
      () => office.texts(css("tbody td:nth-child(3)")) == ["Head librarian", "Desk staff"],
    )
    wait(1s)
    office.click("Change ann@example.com")
    office.click("Make member")
    expect ann.send(Server.people.list()) fails e and e.kind is :forbidden
    office.click("Change ann@example.com")
    office.click("Disable")
    expect ann.send(Server.people.list()) fails e and e.kind is :signed_out
  })
}

test "staff can't give a role, or change their equals or a head librarian" with scenarios {
  play(() => {
    ((ann, _), _) = (invited("ann", :staff), invited("bo", :staff))
    inviting = Server.people.invite("cy", "cy@example.com", :staff)
    expect ann.send(inviting) fails e and e.kind is :forbidden
    for person in ann.send(Server.people.list()) {
      expect not person.may_change
      expect ann.send(Server.people.set_disabled(person.id, true)) fails e and e.kind is :forbidden
    }
  })
}

test "a head librarian can disable another, even the first, but not themselves" with scenarios {
  play(() => {
    ((ann, ann_id), first) = (invited("ann", :head_librarian), signed_in("admin"))
    ann.send(Server.people.set_disabled(id_of(ann, "admin"), true))
    expect first.send(Server.people.list()) fails e and e.kind is :signed_out
    expect ann.send(Server.people.set_disabled(ann_id, true)) fails e and e.kind is :forbidden
  })
}

test "a restart adds a head librarian only if ADMIN_EMAIL is new" with scenarios, test_tabs {
  play(() => {
    start([])
    head = signed_in("admin")
    expect head.open_tab("/people").texts(css("tbody td:nth-child(3)")) == ["Head librarian"]
    expect head.send(Server.desk.issue("Thandi")) == "100002"

    start(["ADMIN_EMAIL=hope@example.com"])
    expect signed_in("admin").send(Server.people.list()).map(it => (it.card_number, it.role))
      == [("100001", :head_librarian), ("100003", :head_librarian)]
  })
}

test "every account has one card, however it was made" with scenarios {
  play(() => {
    (head, _, _) = (signed_in("admin"), joined("ann"), invited("bo"))
    head.send(Server.holders.invite(head.send(Server.desk.issue("Gogo")), "gogo@example.com"))
    head.send(Server.people.invite("Invited", "cy@example.com", :member))
    for name in ["cy", "gogo"] { head.send(Server.people.invite_again(id_of(head, name))) }
    for address in ["CY@example.com", "gogo@example.com", "ann@example.com"] {
      expect head.send(Server.people.invite("Again", address, :member)) fails _
    }

    kill()
    start([])
    expect head.send(Server.people.list()).map(it => (it.card_number, it.name)) == [
      ("100001", "Head librarian"), ("100002", "ann"), ("100003", "bo"), ("100004", "Gogo"),
      ("100005", "Invited"),
    ]
    expect head.send(Server.desk.roll(Query {})).totals[0].cards == 5
  })
}

test "an invitation for a new card is refused if its address is waiting on another's"
    with scenarios {
  play(() => {
    head = signed_in("admin")
    head.send(Server.holders.invite(head.send(Server.desk.issue("Gogo")), "family@example.com"))
    head.send(Server.people.invite("Sam", "sam@example.com", :staff))
    before = head.send(Server.people.list())
    for address in ["family@example.com", "Family@example.com", "sam@example.com"] {
      expect head.send(Server.people.invite("Cy", address, each(:member, :staff))) fails e
        and e.message == "That address already belongs to another card."
    }

    expect head.send(Server.people.list()) == before
  })
}

test "an invitation is sent again, for the same card and role, and ends the old link"
    with scenarios, test_tabs {
  play(() => {
    (head, at_first) = (signed_in("admin"), checkpoint())
    head.send(Server.people.invite("Sam", "sam@example.com", :staff))
    old_code = mailed_code("sam", at_first)
    wait(each(1m, 200h))  // A link lasts a week.
    (tab, since) = (head.open_tab("/people"), checkpoint())
    tab.click("Change sam@example.com")
    tab.click("Send the invitation again")
    code = mailed_code("sam", since)
    expect anonymous().send(Server.reset.set_password(old_code, "a-password")) fails _
    anonymous().send(Server.reset.set_password(code, "a-password"))
    expect signed_in("sam").send(Server.account.me()) == Me { name: "Sam", role: :staff }
  })
}

test "an invitation is only sent again while it's waiting, and by someone who outranks them"
    with scenarios {
  play(() => {
    (head, (sam, sam_id)) = (signed_in("admin"), invited("sam", :staff))
    expect head.send(Server.people.invite_again(sam_id)) fails e
      and e.message == "They've already accepted their invitation."

    head.send(Server.people.invite("Tia", "tia@example.com", :staff))
    tia_id = id_of(head, "tia")
    expect sam.send(Server.people.invite_again(tia_id)) fails e and e.kind is :forbidden
    head.send(Server.people.withdraw(tia_id))
    expect head.send(Server.people.invite_again(tia_id)) fails e and e.kind is :not_found
  })
}

test "a card stays with someone who has accepted their invitation, or been disabled"
    with scenarios {
  play(() => {
    (head, (ann, ann_id)) = (signed_in("admin"), invited("ann"))
    number = ann.send(Server.cards.mine()).number
    head.send(Server.people.set_disabled(ann_id, each(false, true)))
    expect head.send(Server.people.withdraw(ann_id)) fails e and e.code == "in_use"
    expect head.send(Server.holders.invite(number, "thief@example.com")) fails e
      and e.message == "This card already has an account."
    head.send(Server.people.set_disabled(ann_id, false))
    expect signed_in("ann").send(Server.cards.mine()).number == number
  })
}

test "an invitation that's accepted and withdrawn at once ends up as one or the other"
    with scenarios {
  play(() => {
    simulate(only: [], () => {
      (head, since) = (signed_in("admin"), checkpoint())
      head.send(Server.people.invite("Ann", "ann@example.com", :member))
      clients = [anonymous(), copy head]
      racing = [
        Server.reset.set_password(mailed_code("ann", since), "a-password"),
        Server.people.withdraw(id_of(head, "ann")),
      ]
      worked = tasks.map_index(2, i => clients[i].post_call(racing[i]).status() == 200)
      expect worked[0] != worked[1]
      expect head.send(Server.desk.card("100002")).has_account == worked[0]
      if worked[0] {
        expect signed_in("ann").send(Server.cards.mine()).number == "100002"
      }
    })
  })
}
