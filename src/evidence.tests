import tasks
import test_tabs { BrowserTab, css }
import extra/data_table { Query }
import server/scenarios { anonymous, kill, start, wait }
import ./cards
import ./desk
import ./helpers/card_setup {
  brought, head_with_levels, number_of, own_card, record_all, report_on, walk_in,
}
import ./helpers/users { invited, joined }
import ./impact
import ./kinds { KindDetails }
import ./main { play }
import ./people
import ./suggestion { Paper }

test "staff can't record or withdraw their own evidence, but a colleague can" with scenarios {
  play(() => {
    (head, (sam, _)) = (head_with_levels(), invited("sam", :staff))
    (holder, colleague) = each((copy head, copy sam), (copy sam, copy head))
    (number, letter) = (number_of(holder), brought("letter", "St Mary's"))
    expect holder.send(Server.evidence.record(number, letter)) fails e and e.message == own_card
    colleague.send(Server.evidence.record(number, letter))

    withdrawing = Server.evidence.withdraw(number, 1, "A mistake")
    expect holder.send(withdrawing) fails e and e.message == own_card
    colleague.send(withdrawing)
    expect colleague.send(withdrawing) fails e and e.message == "That has already been withdrawn."
  })
}

test "a member or a visitor can't record or withdraw evidence" with scenarios {
  play(() => {
    (head, ann, bo) = (head_with_levels(), joined("ann"), joined("bo"))
    record_all(head, ann, [brought("letter", "St Mary's")])
    for call in [
      Server.evidence.record(number_of(ann), brought("letter", "A friend")),
      Server.evidence.withdraw(number_of(ann), 1, "Out of spite"),
    ] {
      expect ann.send(call) fails e and e.kind is :forbidden
      expect bo.send(call) fails e and e.kind is :forbidden
      expect anonymous().send(call) fails e and e.kind is :signed_out
    }
  })
}

test "an expiry date runs from today to its kind's limit" with scenarios {
  play(() => {
    (head, ann) = (head_with_levels(), joined("ann"))
    record_all(head, ann, [
      brought("letter", "St Mary's", "2027-03-01"),
      brought("letter", "St Mary's", "2028-03-01"),
      brought("identity", "Home Affairs", ""),
      brought("identity", "Home Affairs", "9999-12-31"),
    ])

    for kind in ["letter", "identity"] {
      expect record_all(head, ann, [brought(kind, "St Mary's", "2027-02-28")]) fails e
        and e.message == "That date has passed, so this wouldn't count."
    }

    for expires in ["2028-03-02", ""] {
      expect record_all(head, ann, [brought("letter", "St Mary's", expires)]) fails e
        and e.message == "Enter a date within 12 months. It can't count for longer."
    }
  })
}

test "the desk's day starts at midnight in Cape Town, two hours before UTC's" with scenarios {
  play(() => {
    head = head_with_levels()
    lapsed = walk_in(head, "Zola", [brought("school", "Luhlaza", "2027-03-01")])
    wait(13h + 30m)  // It's now about 00:30 on 2 March there.
    (today, number) = (time.Date.parse("2027-03-02"), walk_in(head, "Gogo", []))

    yesterdays = brought("school", "Luhlaza", "2027-03-01")
    expect head.send(Server.evidence.preview(number, yesterdays)) is none
    expect head.send(Server.evidence.record(number, yesterdays)) fails e
      and e.message == "That date has passed, so this wouldn't count."
    head.send(Server.evidence.record(number, brought("school", "Luhlaza", "2028-03-02")))
    head.send(Server.evidence.withdraw(number, 1, "A mistake"))
    card = head.send(Server.desk.card(number))
    expect card.issued == today and card.report.today == today
    expect card.report.evidence[0].recorded.day == today
    expect card.report.evidence[0].withdrawn?.day == today

    expect report_on(head, lapsed).level.name == "Basic"
    expect head.send(Server.desk.roll(Query {})).totals.map(it => it.cards) == [3, 0, 0]
    expect head.send(Server.impact.of_removing("community")).lose == 0
  })
}

test "evidence needs a card, a kind that's accepted and a source with a name" with scenarios {
  play(() => {
    (head, ann) = (head_with_levels(), joined("ann"))
    retired = head.send(Server.kinds.add(KindDetails { name: "Payslip" }))
    head.send(Server.kinds.set_retired(retired, true))
    expect head.send(Server.evidence.record("999", brought("letter", "St Mary's"))) fails e
      and e.message == "There's no card with that number."
    for (wrong, reason) in [
      (brought("horoscope", "A paper"), "There's no such kind of evidence."),
      (brought(retired, "A shop"), "The library no longer accepts that kind of evidence."),
      (brought("letter", "???"), "Enter the source's name."),
    ] {
      expect record_all(head, ann, [wrong]) fails e and e.message == reason
    }
  })
}

test "a card holds 2,000 items, counting those that have expired or been withdrawn" with scenarios {
  set_time_limit(2m)
  play(() => {
    head = head_with_levels()
    number = walk_in(head, "Gogo", List.filled(1999, brought("letter", "St Mary's", "2027-03-01")))
    head.send(Server.evidence.withdraw(number, 1, "A mistake"))
    wait(24h)
    item = brought("school", "Luhlaza")
    head.send(Server.evidence.record(number, item))

    refusal =
      "A card holds up to 2,000 items, counting expired and withdrawn ones, so this one is full."
    expect head.send(Server.evidence.record(number, item)) fails e and e.message == refusal
    head.send(Server.evidence.withdraw(number, 2000, "A mistake"))
    expect head.send(Server.evidence.record(number, item)) fails e and e.message == refusal
    expect head.send(Server.evidence.preview(number, item)) is none
    expect report_on(head, number).evidence.size == 2000
    _ = walk_in(head, "Ann", [item])
  })
}

// ## Through the page

fn fill_in(tab: BrowserTab, kind_id: Str, source: Str) {
  tab.click("Record evidence")
  tab.type("Kind", kind_id)
  tab.type("Source", source)
}

fn preview_text(tab: BrowserTab) -> List<Text> { tab.texts(css("dialog .alert")) }

test "the desk is told what each item will do, records it, and sees the card rise"
    with scenarios, test_tabs {
  play(() => {
    number = walk_in(head_with_levels(), "Gogo", [])
    tab = invited("sam", :staff).0.open_tab("/desk/{number}")
    fill_in(tab, "affidavit", "Harare police")
    expect tab.value("Expiry date") == "2027-09-01"
    expect preview_text(tab) == ["This doesn't change the card today, but it may help later."]
    tab.click("Record")

    fill_in(tab, "letter", "St Mary's")
    expect tab.value("Expiry date") == "2028-03-01"
    expect preview_text(tab) == ["This earns the Community card, with 5 books at a time."]
    tab.click("Record")
    expect tab.is_visible("Community until 1 September 2027")
    expect tab.texts(css(".evidence small"))[0] == "Recorded by sam (card 100003) on 1 March 2027"

    fill_in(tab, "letter", "st marys")
    expect preview_text(tab)
      == ["There's already one of these from that source, so the two count as one."]
    tab.type("Source", "Street committee")
    expect preview_text(tab) == ["This keeps the card's level until 1 March 2028."]
    tab.type("Kind", "identity")
    expect tab.value("Expiry date") == ""
    expect preview_text(tab) == ["After this, the Full card takes 1 more item."]
  })
}

test "a date that has passed is explained, and what was typed stays" with scenarios, test_tabs {
  play(() => {
    head = head_with_levels()
    tab = head.open_tab("/desk/{walk_in(head, "Gogo", [])}")
    fill_in(tab, "school", "Luhlaza")
    tab.type("Expiry date", "2027-02-28")
    expect preview_text(tab).is_empty()
    tab.click("Record")
    expect tab.is_visible("That date has passed, so this wouldn't count.")
    expect tab.value("Source") == "Luhlaza"
  })
}

test "a permit keeps the date that was typed when its kind is corrected" with scenarios, test_tabs {
  play(() => {
    head = head_with_levels()
    tab = head.open_tab("/desk/{walk_in(head, "Gogo", [])}")
    fill_in(tab, "letter", "Home Affairs")
    tab.type("Expiry date", "2027-05-01")
    tab.type("Kind", "identity")
    tab.click("Record")
    expect tab.texts(css(".evidence .expiry")) == ["Until 1 May 2027"]
  })
}

type Typing = kind(Paper) | source | expiry(Day)
type Day = Int where 1 <= it <= 28

test "in whatever order the form is filled in, a date is only suggested until one is typed" (
  steps: [Typing; 5],
) with scenarios, test_tabs {
  play(() => {
    head = head_with_levels()
    tab = head.open_tab("/desk/{walk_in(head, "Gogo", [])}")
    tab.click("Record evidence")
    var typed: Text? = none, suggested = ""
    for step in steps {
      match step {
        :kind(paper) => {
          tab.type("Kind", paper.name)
          suggested = longest_life_ends(paper)
        }
        :source => tab.type("Source", "Luhlaza")
        :expiry(day) => {
          date: Text = "2027-04-{day.zero_pad(2)}"
          tab.type("Expiry date", date)
          typed = date
        }
      }

      expect tab.value("Expiry date") == (typed else suggested)
    }
  })
}

table longest_life_ends(paper: Paper) -> Str {
  :affidavit => "2027-09-01"
  :clinic    => "2029-03-01"
  :identity  => ""
  else       => "2028-03-01"
}

test "a mistake is withdrawn, and its holder sees why" with scenarios, test_tabs {
  play(() => {
    (head, ann) = (head_with_levels(), joined("ann"))
    record_all(head, ann, [brought("school", "Luhlaza"), brought("letter", "St Mary's")])
    tab = head.open_tab("/desk/{number_of(ann)}")
    tab.click("Withdraw School reference from Luhlaza")
    tab.type("Reason", "It was her brother's")
    tab.click("Withdraw it")
    expect tab.texts(css(".face .level")) == ["Basic"] and tab.count(css("dialog")) == 0
    expect tab.texts(css(".evidence .badge")) == ["Counts", "Withdrawn"]
    expect ann.open_tab("/", browser: "phone")
      .is_visible("Withdrawn by Head librarian on 1 March 2027: It was her brother's")
  })
}

test "staff aren't offered the forms on their own card" with scenarios, test_tabs {
  play(() => {
    (head, (sam, _)) = (head_with_levels(), invited("sam", :staff))
    record_all(head, sam, [brought("school", "Luhlaza")])
    tab = sam.open_tab("/desk/{number_of(sam)}")
    expect tab.is_visible("This is your own card, so a colleague has to record your evidence.")
    expect not tab.is_visible("Record evidence") and tab.count(css(".evidence button")) == 0
  })
}

// ## When things go wrong

test "an item is recorded once, whatever the network does" with scenarios, test_tabs {
  play(() => {
    (head, ann) = (head_with_levels(), joined("ann"))
    tab = head.open_tab("/desk/{number_of(ann)}")
    fill_in(tab, "school", "Luhlaza")
    tab.set_network(each(:lost_request(1), :lost_reply(1), :repeat(5s)))
    tab.click("Record")
    wait(45s)
    expect ann.send(Server.cards.mine()).evidence.size == 1 and tab.count(css("dialog")) == 0
  })
}

test "an item is recorded once, even if the server crashes or its disk fails" with scenarios {
  play(() => {
    (head, ann) = (head_with_levels(), joined("ann"))
    recording = Server.evidence.record(number_of(ann), brought("school", "Luhlaza"))
    same_call = head.with_header("idempotency-key", "first")
    _ = simulate(() => same_call.post_call(recording))
    same_call.send(recording)
    kill()
    start([])
    report = ann.send(Server.cards.mine())
    expect report.evidence.size == 1 and report.level.name == "Community"
  })
}

test "three clerks record one letter at once and it counts once, and only one can withdraw it"
    with scenarios {
  play(() => {
    simulate(only: [], () => {
      (_, ann) = (head_with_levels(), joined("ann"))
      (clerks, number) =
        (["sam", "tia", "uma"].map(name => invited(name, :staff).0), number_of(ann))
      recording = Server.evidence.record(number, brought("letter", "St Mary's"))
      _ = tasks.map_index(clerks.size, i => clerks[i].post_call(recording))
      report = ann.send(Server.cards.mine())
      expect report.level.name == "Basic"
      expect report.evidence.map(it => it.status) == [:repeat, :repeat, :counts]

      withdrawing = Server.evidence.withdraw(number, 1, "A repeat")
      replies = tasks.map_index(clerks.size, i => clerks[i].post_call(withdrawing))
      expect replies.count(reply => reply.status() == 200) == 1
    })
  })
}

test "a clerk who loses their role can't finish a form that's still open"
    with scenarios, test_tabs {
  play(() => {
    (head, ann, (sam, sam_id)) = (head_with_levels(), joined("ann"), invited("sam", :staff))
    tab = sam.open_tab("/desk/{number_of(ann)}")
    fill_in(tab, "school", "Luhlaza")
    tab.set_network(:late_request(2s))
    tab.click("Record")
    head.send(Server.people.set_role(sam_id, :member))
    wait(10s)
    expect tab.screen().contains("You don't have permission to do that.")
    expect ann.send(Server.cards.mine()).evidence.is_empty()
  })
}
