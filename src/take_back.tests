// Taking a card back from the account that it went to.
import calls { Edit }
import json
import tasks
import test_tabs { BrowserTab, css }
import server/scenarios { TestClient, anonymous, checkpoint, kill, start, wait }
import ./account
import ./cards
import ./desk
import ./evidence
import ./helpers/card_setup { brought, head_with_levels, number_of, report_on, walk_in }
import ./helpers/users { id_of, invited, joined, mailed_code, put_online }
import ./holders
import ./main { play }
import ./people
import ./reset

// Gogo's card has two letters on it, and a stranger at typo@example.com has accepted it.
data Mishap { head: TestClient, sam: TestClient, stranger: TestClient, number: Text }

fn mishap() -> Mishap {
  (head, (sam, _)) = (head_with_levels(), invited("sam", :staff))
  number = walk_in(sam, "Gogo", [brought("letter", "St Mary's"), brought("letter", "Ward 18")])
  stranger = put_online(sam, number, "typo")
  Mishap { head, sam, stranger, number }
}

fn open_the_form(head: TestClient, number: Str) -> BrowserTab {
  tab = head.open_tab("/desk/{number}")
  tab.click("More")
  tab.click("Take the card back")
  tab
}

fn send_the_form(tab: BrowserTab, reason: Str) {
  tab.type("Reason", reason)
  tab.click("Take it back")
}

fn can_sign_in(name: Str) -> Bool {
  anonymous().post_call(Server.account.sign_in("{name}@example.com", "a-password")).status() == 200
}

test "a card that went to a stranger is taken back, and its holder then gets it online"
    with scenarios, test_tabs {
  play(() => {
    Mishap { head, sam, stranger, number } = mishap()
    left_open = stranger.open_tab("/", browser: "stranger")
    expect left_open.screen().contains("St Mary's")
    if each(false, true) {
      sam.send(Server.people.set_disabled(id_of(sam, "typo"), true))
    }

    office = open_the_form(head, number)
    expect office.has_text(css("dialog"), "typo@example.com")
    send_the_form(office, "Wrong address")
    expect office.is_visible("Issued on 1 March 2027, used only at the desk")
    wait(5s)
    for part in ["Gogo", number, "Community", "St Mary's", "Wrong address"] {
      expect not left_open.screen().contains(part)
    }

    gogo = put_online(sam, number, "gogo")
    if each(false, true) {
      kill()
      start([])
    }

    expect not can_sign_in("typo")
    expect stranger.send(Server.cards.mine()) fails e and e.kind is :signed_out
    phone = gogo.open_tab("/", browser: "phone")
    for tab in [copy phone, sam.open_tab("/desk/{number}")] {
      expect tab.has_text(css(".face"), "Gogo") and tab.has_text(css(".face"), number)
      expect tab.is_visible("Community until 31 December 2027")
      expect tab.texts(css(".evidence .what"))
        == ["Community letter from Ward 18", "Community letter from St Mary's"]
      expect tab.texts(css(".take-backs li"))
        == ["Taken back by Head librarian on 1 March 2027: Wrong address"]
    }

    expect phone.received_text().contains("Wrong address")
    expect not phone.received_text().contains("typo@example.com")
  })
}

fn take_back(head: TestClient, number: Str, from: Str) {
  head.send(Server.holders.take_back(number, id_of(head, from), "Wrong address"))
}

test "a closed account's links don't work, and its address starts afresh" with scenarios {
  play(() => {
    Mishap { head, number, .. } = mishap()
    since = checkpoint()
    anonymous().send(Server.reset.send_link("typo@example.com"))
    resetting = Server.reset.set_password(mailed_code("typo", since), "another-password")
    take_back(head, number, "typo")
    if each(true, false) {
      expect anonymous().send(resetting) fails e and e.kind is :invalid
    }

    report = joined("typo").send(Server.cards.mine())
    expect report.number == "100004" and report.level.name == "Basic" and report.evidence.is_empty()
    expect report.take_backs.is_empty()
    expect anonymous().send(resetting) fails e and e.kind is :invalid
    expect can_sign_in("typo") and not head.send(Server.desk.card(number)).has_account
  })
}

test "a request that's on its way as the account is closed is signed out" with scenarios {
  play(() => {
    Mishap { head, stranger, number, .. } = mishap()
    (slow, route) = (stranger.with_slow_body(2s), each("cards/mine", "account/me"))
    replies = tasks.map_index(2, i => {
      if i == 0 { return some(slow.post("/_calls/{route}", `{      }`)) }
      wait(500ms)
      take_back(head, number, "typo")
      none
    })

    reply = replies[0] else never

    // A visitor may ask who they are, and is nobody.
    expect if route == "cards/mine" { reply.status() == 401 } else { reply.body == "null" }
  })
}

test "a card lists every take-back, under the name that's now on its maker's card"
    with scenarios, test_tabs {
  play(() => {
    Mishap { head, sam, number, .. } = mishap()
    (hope, _) = invited("hope", :head_librarian)
    take_back(head, number, "typo")
    wait(13h + 30m)  // It's now about 00:30 on 2 March in Cape Town.
    _ = put_online(sam, number, "gogo")
    send_the_form(open_the_form(hope, number), "She lost her phone")
    _ = head.send(Server.holders.rename(number_of(hope), Edit.of("hope", "Hope Dlamini")))
    expect sam.open_tab("/desk/{number}").texts(css(".take-backs li")) == [
      "Taken back by Head librarian on 1 March 2027: Wrong address",
      "Taken back by Hope Dlamini on 2 March 2027: She lost her phone",
    ]
    expect not hope.open_tab("/").is_visible("Take-backs")
  })
}

// ## Refusals

test "the form is only offered to a head librarian, for someone else's account"
    with scenarios, test_tabs {
  play(() => {
    Mishap { head, sam, number, .. } = mishap()
    for (staff, shown) in [
      (copy sam, number),
      (copy head, number_of(head)),
      (copy head, walk_in(sam, "Bo", [])),
    ] {
      tab = staff.open_tab("/desk/{shown}")
      tab.click("More")
      expect tab.is_visible("Print this for them") and not tab.is_visible("Take the card back")
    }
  })
}

// Expects the call to be refused with these words, and to change no card or account.
fn expect_refusal(head: TestClient, caller: TestClient, number: Str, id: Str, words: Str) {
  before = (head.send(Server.desk.card(number)), head.send(Server.people.list()))
  expect caller.send(Server.holders.take_back(number, id, "Wrong address")) fails e
    and e.message.contains(words)
  expect (head.send(Server.desk.card(number)), head.send(Server.people.list())) == before
}

test "only a head librarian takes a card back, and gives a reason" with scenarios {
  play(() => {
    Mishap { head, sam, stranger, number } = mishap()
    id = id_of(head, "typo")
    expect_refusal(head, sam, number, id, "Only the head librarian can do that.")
    for member in [joined("ann"), copy stranger] {
      expect_refusal(head, member, number, id, "You don't have permission to do that.")
    }

    for reason in ["", "  ", "x".repeat(201)] {
      body = json.fill(`{"number": ?, "account_id": ?, "reason": ?}`, number, id, reason)
      reply = head.post("/_calls/holders/take_back", body)
      expect reply.status() == 400 and reply.contains("Give a reason, in up to 200 characters.")
    }

    expect stranger.send(Server.cards.mine()).number == number
    head.send(Server.holders.take_back(number, id, "é".repeat(200)))
  })
}

test "a card isn't taken back from staff or a head librarian" with scenarios {
  play(() => {
    head = head_with_levels()
    words = "A card can't be taken back from desk staff or a head librarian."
    expect_refusal(head, head, number_of(head), id_of(head, "admin"), words)

    (sam, id) = invited("sam", each(:staff, :head_librarian))
    number = number_of(sam)
    head.send(Server.people.set_disabled(id, each(false, true)))
    expect_refusal(head, head, number, id, words)

    // Having been staff is no bar, if no card names them.
    head.send(Server.people.set_role(id, :member))
    take_back(head, number, "sam")
  })
}

type Deed = recorded | withdrew | took_back

test "a card isn't taken back from someone whom any card names" with scenarios {
  play(() => {
    (head, (sam, id), ann) = (head_with_levels(), invited("sam", :head_librarian), joined("ann"))
    (anns, letter) = (number_of(ann), brought("letter", "St Mary's"))
    match each(Deed.all) {
      :recorded => sam.send(Server.evidence.record(anns, letter))
      :withdrew => {
        head.send(Server.evidence.record(anns, letter))
        sam.send(Server.evidence.withdraw(anns, 1, "A mistake"))
      }
      :took_back => take_back(sam, anns, "ann")
    }

    head.send(Server.people.set_role(id, :member))
    words = "This account has recorded or withdrawn evidence, or taken a card back"
    expect_refusal(head, head, number_of(sam), id, words)
  })
}

test "a card isn't taken back if it has no account, or its invitation is waiting" with scenarios {
  play(() => {
    (head, (_, anns_id)) = (head_with_levels(), invited("ann"))
    (number, since) = (walk_in(head, "Gogo", []), checkpoint())
    expect_refusal(head, head, number, each("", anns_id), "This card has no account.")
    expect head.send(Server.holders.take_back("999", anns_id, "Lost")) fails e
      and e.kind is :not_found

    head.send(Server.holders.invite(number, "gogo@example.com"))
    expect_refusal(head, head, number, id_of(head, "gogo"), "Its invitation is still waiting.")
    anonymous().send(Server.reset.set_password(mailed_code("gogo", since), "a-password"))
  })
}

// ## People who act at once

test "a late take-back doesn't close the card's next account, even at the same address"
    with scenarios {
  play(() => {
    Mishap { head, sam, number, .. } = mishap()
    ((hope, _), shown) = (invited("hope", :head_librarian), id_of(head, "typo"))
    take_back(head, number, "typo")
    gogo = put_online(sam, number, each("gogo", "typo"))
    expect_refusal(
      head,
      hope,
      number,
      shown,
      "a different account from the one that you were shown",
    )
    expect gogo.send(Server.cards.mine()).number == number
  })
}

test "a form that's late, or was left open, doesn't take the card from its holder"
    with scenarios, test_tabs {
  play(() => {
    Mishap { head, sam, number, .. } = mishap()
    tab = open_the_form(invited("hope", :head_librarian).0, number)
    is_late = each(true, false)
    if is_late {
      tab.set_network(:late_request(8s))
      send_the_form(tab, "Not hers")
    }

    take_back(head, number, "typo")
    gogo = put_online(sam, number, "gogo")
    wait(20s)
    if not is_late { send_the_form(tab, "Not hers") }
    expect tab.is_visible("This card now has a different account from the one that you were shown.")
    expect gogo.send(Server.cards.mine()).take_backs.map(it => it.reason) == ["Wrong address"]
  })
}

test "of two take-backs and a promotion that are sent at once, just one works" with scenarios {
  play(() => {
    simulate(only: [], () => {
      Mishap { head, stranger, number, .. } = mishap()
      (clients, id) =
        ([copy head, invited("hope", :head_librarian).0, copy head], id_of(head, "typo"))
      taking = Server.holders.take_back(number, id, "Wrong address")
      racing = [copy taking, copy taking, Server.people.set_role(id, :staff)]
      statuses = tasks.map_index(3, i => clients[i].post_call(racing[i]).status())
      expect statuses == [200, 400, 404]
        or statuses == [400, 200, 404]
        or statuses == [400, 400, 200]

      is_kept = statuses[2] == 200
      card = head.send(Server.desk.card(number))
      expect card.has_account == is_kept
        and card.report.take_backs.size == if is_kept { 0 } else { 1 }
      expect stranger.post_call(Server.cards.mine()).status() == if is_kept { 200 } else { 401 }
    })
  })
}

test "a take-back happens whole or not at all, even if the server crashes or its disk fails"
    with scenarios {
  play(() => {
    Mishap { head, number, .. } = mishap()
    taking = Server.holders.take_back(number, id_of(head, "typo"), "Wrong address")
    same_call = head.with_header("idempotency-key", "first")
    _ = simulate(() => same_call.post_call(taking))
    card = head.send(Server.desk.card(number))
    expect card.has_account == can_sign_in("typo")
    expect card.has_account == card.report.take_backs.is_empty()
    same_call.send(taking)
    kill()
    start([])
    expect report_on(head, number).take_backs.size == 1 and not can_sign_in("typo")
  })
}

// ## Whatever has happened to the account

type Mistake = send | accept | disable | enable | make_staff | undo | restart
type Mistakes = List<Mistake> where it.size <= 8

// Where a card has got to, going by what the desk has done. `sent` counts its wrong addresses.
data Trail { account: Stage = :no_account, sent: Int = 0, take_backs: Int = 0 }
type Stage = no_account | waiting(code: Text) | accepted

fn Trail.follow(edit self, head: TestClient, number: Str, mistake: Mistake) {
  name: Text = "typo-{@sent}"
  match (mistake, copy @account) {
    (:restart, _) => {
      kill()
      start([])
    }
    (:send, :no_account) => {
      since = checkpoint()
      @sent += 1
      head.send(Server.holders.invite(number, "typo-{@sent}@example.com"))
      @account = :waiting(mailed_code("typo-{@sent}", since))
    }
    (_, :no_account) | (:send, _) | (:accept, :accepted) => {}
    (:accept, :waiting(code)) => {
      // Disabling someone ends their link.
      accepting = anonymous().post_call(Server.reset.set_password(code, "a-password"))
      if accepting.status() == 200 { @account = :accepted }
    }
    (:disable | :enable, _) =>
      head.send(Server.people.set_disabled(id_of(head, name), mistake is :disable))
    (:make_staff, _) => head.send(Server.people.set_role(id_of(head, name), :staff))
    (:undo, :waiting(_)) => {
      head.send(Server.people.withdraw(id_of(head, name)))
      @account = :no_account
    }
    (:undo, :accepted) => {
      head.send(Server.people.set_role(id_of(head, name), :member))
      send_the_form(open_the_form(head, number), "Wrong address")
      @take_backs += 1
      @account = :no_account
    }
  }
}

test "no run of mistakes keeps a card from its holder, or costs it anything" (
  is_accepted: Bool,
  mistakes: Mistakes,
) with scenarios, test_tabs {
  set_time_limit(2m)
  play(() => {
    head = head_with_levels()
    number = walk_in(head, "Gogo", [brought("school", "Luhlaza"), brought("letter", "Ward 18")])
    before = report_on(head, number)
    first: List<Mistake> = if is_accepted { [:send, :accept] } else { [:send] }
    var trail = Trail {}
    for mistake in first + mistakes + [Mistake.undo] { trail.follow(head, number, mistake) }

    gogo = put_online(head, number, "gogo")
    after = gogo.send(Server.cards.mine())
    expect (after.number, after.name, after.level, after.drop, after.evidence)
      == (before.number, before.name, before.level, before.drop, before.evidence)
    expect gogo.open_tab("/", browser: "phone").count(css(".take-backs li")) == trail.take_backs
    for n in 1..=trail.sent { expect not can_sign_in("typo-{n}") }
  })
}
