// Renewing a loan.
import tasks
import test_tabs { css }
import extra/data_table { Query }
import server/scenarios { TestClient, anonymous, wait }
import ./cards
import ./desk
import ./helpers/card_setup { brought, number_of, record_all }
import ./helpers/lending { Library, lend_all, library, loan_ended, loan_id, loans_on }
import ./helpers/midnight { wait_for_last_minute_of }
import ./helpers/tabs { count_on }
import ./helpers/users { id_of, joined, put_online, signed_in }
import ./holders
import ./loans
import ./main { play }
import ./people

// Returns the new due date, or else why it was refused.
fn renew(who: TestClient, barcode: Str, id: Str) -> Text {
  due = who.send(Server.loans.renew(barcode, id)) catch e { return e.message }
  "{due}"
}

const not_later = "Renewing it today wouldn't make it due any later."
const overdue = "It's overdue, so ask at the desk to have it renewed."
const used_up = "It has been renewed twice, so it has to come back."

test "a loan is renewed twice, and only by staff once it's overdue" with scenarios, test_tabs {
  play(() => {
    people = library()
    var sam = copy people.sam, ann = copy people.ann
    number = number_of(ann)
    lend_all(sam, number, ["B001"])
    id = loan_id(sam, number, "B001")
    expect renew(ann, "B001", id) == not_later and renew(sam, "B001", id) == not_later
    expect loans_on(sam, number) == ["B001 2027-03-22 2"]

    wait(24h * 14)
    phone = ann.open_tab("/", browser: "phone")
    phone.click("Renew B001")
    expect phone.is_visible("B001 is now due on 5 April 2027.")
    expect phone.texts(css(".loans small")) == ["Due 5 April 2027, 1 renewal left"]
    phone.close()

    wait(24h * 21)
    (sam, ann) = (signed_in("sam"), signed_in("ann"))  // Their sessions have run out.
    expect not ann.send(Server.cards.mine()).loans[0].is_overdue
    wait(24h)
    phone_again = ann.open_tab("/", browser: "phone")
    phone_again.click("Renew B001")
    expect phone_again.screen().contains(overdue) and phone_again.is_visible("Overdue")
    phone_again.close()
    lend_all(sam, number, ["B002"])
    roll = sam.send(Server.desk.roll(Query { filter: "overdue:yes" }))
    expect roll.page.rows.map(it => Text(it.name)) == ["ann"]
    expect (roll.books_out, roll.books_overdue) == (2, 1)

    desk = sam.open_tab("/desk/{number}")
    desk.click("Renew B001")
    expect loans_on(sam, number) == ["B001 2027-04-27 0", "B002 2027-04-27 2"]
    expect not desk.is_visible("Renew B001") and not desk.is_visible("Overdue")
    desk.close()

    wait(24h * 14)
    expect renew(ann, "B001", id) == used_up and renew(sam, "B001", id) == used_up
  })
}

test "its holder can renew a book until its day ends in Cape Town" with scenarios {
  play(() => {
    Library { head, sam, ann, .. } = library()
    (holder, colleague) = each((copy ann, copy sam), (copy sam, copy head), (copy head, copy sam))
    number = number_of(holder)
    lend_all(colleague, number, ["B001", "B002"])
    (first, second) = (loan_id(colleague, number, "B001"), loan_id(colleague, number, "B002"))
    wait_for_last_minute_of("2027-03-22")
    expect renew(holder, "B001", first) == "2027-04-12"
    wait(1m)
    expect renew(holder, "B002", second) == overdue
    expect loans_on(colleague, number) == ["B002 2027-03-22 2", "B001 2027-04-12 1"]
    expect renew(colleague, "B002", second) == "2027-04-13"
  })
}

test "staff renew their own book as a member does, from either screen" with scenarios, test_tabs {
  play(() => {
    Library { head, sam, .. } = library()
    lend_all(head, number_of(sam), ["B001"])
    wait(24h)
    sam.open_tab(each("/", "/desk/100002")).click("Renew B001")
    expect loans_on(head, number_of(sam)) == ["B001 2027-03-23 1"]
  })
}

test "a card that drops keeps its books, and renews none until it's within its limit"
    with scenarios, test_tabs {
  play(() => {
    Library { sam, ann, .. } = library()
    number = number_of(ann)
    record_all(sam, ann, [brought("school", "Luhlaza", "2027-03-10")])
    lend_all(sam, number, ["B1", "B2", "B3", "B4"])
    wait_for_last_minute_of("2027-03-10")
    lend_all(sam, number, ["B5"])
    wait(1m)

    tab = ann.open_tab("/")
    expect tab.texts(css(".face .level")) == ["Basic"]
    expect count_on(tab) == "5 of 2 out. 4 must come back before this card can borrow."
    for loan in ann.send(Server.cards.mine()).loans {
      for who in [copy ann, copy sam] {
        expect renew(who, loan.barcode, loan.id)
          == "This card has 5 of 2 out, so 3 must come back before it can renew."
      }
    }

    expect loans_on(sam, number) == [
      "B1 2027-03-22 2", "B2 2027-03-22 2", "B3 2027-03-22 2", "B4 2027-03-22 2", "B5 2027-03-31 2",
    ]

    id = loan_id(sam, number, "B5")
    for barcode in ["B1", "B2", "B3"] {
      expect renew(ann, "B5", id).starts_with("This card has")
      _ = sam.send(Server.loans.return_scanned(barcode))
    }

    expect renew(ann, "B5", id) == "2027-04-01"
    expect lend_all(sam, number, ["B6"]) fails e
      and e.message == "This card already has 2 of 2 out."
    _ = sam.send(Server.loans.return_scanned("B4"))
    lend_all(sam, number, ["B6"])
    expect lend_all(sam, number, ["B7"]) fails e
      and e.message == "This card already has 2 of 2 out."
  })
}

test "a renewal of a loan that has ended is refused, even if the book is out again" with scenarios {
  play(() => {
    Library { sam, ann, gogo, .. } = library()
    lend_all(sam, number_of(ann), ["B001"])
    (id, next) = (loan_id(sam, number_of(ann), "B001"), each(number_of(ann), copy gogo))
    _ = sam.send(Server.loans.return_scanned("B001"))
    expect renew(ann, "B001", id) == loan_ended
    lend_all(sam, next, ["B001"])
    wait(24h)
    expect renew(ann, "B001", id) == loan_ended and renew(sam, "B001", id) == loan_ended
    expect loans_on(sam, next) == ["B001 2027-03-22 2"]
  })
}

test "a member can't tell another's loan from one that doesn't exist" with scenarios {
  play(() => {
    Library { sam, ann, gogo, .. } = library()
    lend_all(sam, gogo, ["B001"])
    id = loan_id(sam, gogo, "B001")
    wait(24h * each(0, 1, 22))
    theirs = ann.post_call(Server.loans.renew("B001", id))
    nobodys = ann.post_call(Server.loans.renew("B002", id))
    expect (theirs.status(), theirs.body) == (404, nobodys.body) and nobodys.status() == 404
    expect renew(ann, "B".repeat(20_000), id) == loan_ended
    expect anonymous().post_call(Server.loans.renew("B001", id)).status() == 401
    expect loans_on(sam, gogo) == ["B001 2027-03-22 2"]
  })
}

test "a member's page is sent their own books, and nobody else's" with scenarios, test_tabs {
  play(() => {
    Library { sam, ann, gogo, .. } = library()
    tab = ann.open_tab("/")
    _ = sam.send(Server.loans.lend(gogo, "GOGO-1", "Long Walk to Freedom"))
    _ = sam.send(Server.loans.lend(number_of(ann), "ANN-1", "Maru"))
    wait(5s)
    expect tab.texts(css(".loans .book")) == ["ANN-1 Maru"] and tab.received_text().contains("Maru")
    for address in ["/desk", "/desk/{gogo}", "/levels", "/"] {
      tab.visit(address)
      expect not ["GOGO-1", "Long Walk"].any(word => tab.received_text().contains(word))
    }
  })
}

test "loans stay with a card that's put online, disabled and taken back" with scenarios, test_tabs {
  play(() => {
    Library { head, sam, gogo, .. } = library()
    lend_all(sam, gogo, ["B001", "B002"])
    ids = ["B001", "B002"].map(barcode => (Text(barcode), loan_id(sam, gogo, barcode)))
    wait(24h)
    expect renew(sam, "B001", ids[0].1) == "2027-03-23"
    stranger = put_online(sam, gogo, "typo")
    wait(24h)  // Either book could now be renewed.
    left_open = stranger.open_tab("/", browser: "stranger")
    expect left_open.texts(css(".loans .book")) == ["B002", "B001"]
    if each(false, true) {
      sam.send(Server.people.set_disabled(id_of(sam, "typo"), true))
    }

    head.send(Server.holders.take_back(gogo, id_of(head, "typo"), "Wrong address"))
    wait(5s)
    expect not left_open.screen().contains("B00")
    expect stranger.send(Server.cards.mine()) fails e and e.kind is :signed_out
    rejoined = joined("typo")
    expect rejoined.send(Server.cards.mine()).loans.is_empty()
    for (barcode, id) in ids {
      expect stranger.send(Server.loans.renew(barcode, id)) fails e and e.kind is :signed_out
      expect renew(rejoined, barcode, id) == loan_ended
    }

    phone = put_online(sam, gogo, "gogo").open_tab("/", browser: "phone")
    expect phone.texts(css(".loans .book")) == ["B002", "B001"]
    expect phone.texts(css(".loans small"))
      == ["Due 22 March 2027, 2 renewals left", "Due 23 March 2027, 1 renewal left"]
  })
}

test "a holder and a clerk who renew at once use one renewal" with scenarios {
  play(() => {
    simulate(only: [], () => {
      Library { sam, ann, .. } = library()
      lend_all(sam, number_of(ann), ["B001"])
      (id, both) = (loan_id(sam, number_of(ann), "B001"), [copy ann, copy sam])
      wait(24h)
      expect tasks.map_index(2, i => renew(both[i], "B001", id)).sorted()
        == ["2027-03-23", not_later]
      expect loans_on(sam, number_of(ann)) == ["B001 2027-03-23 1"]
    })
  })
}
