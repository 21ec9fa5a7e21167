// Passing a book on, at the server: lending one that's still out on another card.
import tasks
import extra/data_table { Query }
import server/scenarios { TestClient, anonymous, checkpoint, kill, start, stored_rows, wait }
import ./desk
import ./evidence
import ./helpers/card_setup { brought, number_of, own_card, report_on }
import ./helpers/lending { Library, lend_all, library, loan_ended, loan_id, loans_on }
import ./loans
import ./main { play }

// Returns the due date, whose the book was and whether it was late, or else why it was refused.
fn pass_on(staff: TestClient, to: Str, barcode: Str, id: Str) -> Text {
  told = staff.send(Server.loans.lend_instead(to, barcode, "", id)) catch e { return e.message }
  "{told.due} {told.returned.name} {told.returned.was_late}"
}

test "a late book is passed on from a card that's over its limit, and nothing carries over"
    with scenarios {
  play(() => {
    Library { sam, ann, gogo, .. } = library()
    sam.send(Server.evidence.record(gogo, brought("school", "Luhlaza", "2027-03-10")))
    for n in 1..=4 {
      _ = sam.send(Server.loans.lend(gogo, "B00{n}", "Volume {n}"))
    }

    wait(24h * 24)
    expect report_on(sam, gogo).level.limit == 2
    id = loan_id(sam, gogo, "B001")
    expect pass_on(sam, number_of(ann), "B001", id) == "2027-04-15 Gogo true"

    expect loans_on(sam, number_of(ann)) == ["B001 2027-04-15 2"]
    loan = copy report_on(sam, number_of(ann)).loans[0]
    expect loan.title == "" and not loan.is_overdue and loan.id != id
    expect loans_on(sam, gogo) == ["B002 2027-03-22 2", "B003 2027-03-22 2", "B004 2027-03-22 2"]
    roll = sam.send(Server.desk.roll(Query {}))
    expect (roll.books_out, roll.books_overdue) == (4, 3)
  })
}

test "a book isn't passed on to a full card, or to the one that it's on" with scenarios {
  play(() => {
    Library { sam, ann, gogo, .. } = library()
    lend_all(sam, gogo, ["B001"])
    lend_all(sam, number_of(ann), ["A001", "A002"])
    wait(24h)
    (id, before) = (loan_id(sam, gogo, "B001"), report_on(sam, gogo))
    expect pass_on(sam, number_of(ann), "B001", id) == "This card already has 2 of 2 out."
    expect pass_on(sam, gogo, "B001", id) == "It's already on this card."
    expect pass_on(sam, "100005", "B001", id) == "There's no card with that number."
    expect report_on(sam, gogo) == before
  })
}

test "a loan that has ended isn't passed on, even if the book is out again" with scenarios {
  play(() => {
    Library { head, sam, ann, gogo } = library()
    lend_all(sam, gogo, ["B001"])
    (id, next) = (loan_id(sam, gogo, "B001"), each(copy gogo, number_of(head), number_of(ann)))
    _ = sam.send(Server.loans.return_scanned("B001"))
    expect pass_on(sam, number_of(ann), "B001", id) == loan_ended
    lend_all(sam, next, ["B001"])
    here = "It's on this card, and due on 22 March 2027."
    expect pass_on(sam, number_of(ann), "B001", id)
      == if next == number_of(ann) { here } else { loan_ended }
    expect loans_on(sam, next) == ["B001 2027-03-22 2"]
  })
}

test "staff don't pass a book on from their own card, or to it" with scenarios {
  play(() => {
    Library { head, sam, gogo, .. } = library()
    (staff, colleague) = each((copy head, copy sam), (copy sam, copy head))
    (from, to) = each((number_of(staff), copy gogo), (copy gogo, number_of(staff)))
    lend_all(colleague, from, ["B001"])
    id = loan_id(staff, from, "B001")
    expect pass_on(staff, to, "B001", id) == own_card
    expect loans_on(staff, from) == ["B001 2027-03-22 2"] and loans_on(staff, to).is_empty()
    expect pass_on(colleague, to, "B001", id).starts_with("2027-03-22")
  })
}

test "a member can't pass a book on, or tell by trying whether it's out" with scenarios {
  play(() => {
    Library { sam, ann, gogo, .. } = library()
    lend_all(sam, gogo, ["B001"])
    taking = Server.loans.lend_instead(number_of(ann), "B001", "", loan_id(sam, gogo, "B001"))
    while_out = ann.post_call(taking)
    expect anonymous().post_call(taking).status() == 401
    expect sam.send(Server.loans.return_scanned("B001")).name == "Gogo"
    once_back = ann.post_call(taking)
    expect (while_out.status(), once_back.status()) == (403, 403)
    expect while_out.body == once_back.body
  })
}

test "once a book that was passed on is back, nothing saved or logged names it" with scenarios {
  play(() => {
    (Library { sam, ann, gogo, .. }, since) = (library(), checkpoint())
    _ = sam.send(Server.loans.lend(gogo, "B001", "Maru"))
    id = loan_id(sam, gogo, "B001")
    _ = sam.send(Server.loans.lend_instead(number_of(ann), "B001", "Mhudi", id))
    _ = sam.send(Server.loans.return_scanned("B001"))
    for word in ["B001", "Maru", "Mhudi"] {
      expect not stored_rows().any(row => "{row.key} {row.value}".contains(word))
      expect since.places_reached(word).is_empty()
    }
  })
}

test "when two clerks pass one book on at once, just one card gets it" with scenarios {
  play(() => {
    simulate(only: [], () => {
      Library { head, sam, ann, gogo } = library()
      (clerks, numbers) = ([copy head, copy sam], [number_of(sam), number_of(ann)])
      lend_all(sam, gogo, ["B001"])
      id = loan_id(sam, gogo, "B001")
      told = tasks.map_index(2, i => pass_on(clerks[i], numbers[i], "B001", id))
      expect told.sorted() == ["2027-03-22 Gogo false", loan_ended]
        and loans_on(sam, gogo).is_empty()
      for i in 0..2 {
        expect loans_on(sam, numbers[i]).size == if told[i] == loan_ended { 0 } else { 1 }
      }
    })
  })
}

test "when a press and a scan want a card's last place, the loser's book stays where it was"
    with scenarios {
  play(() => {
    simulate(only: [], () => {
      Library { head, sam, ann, gogo } = library()
      (number, clerks) = (number_of(ann), [copy head, copy sam])
      lend_all(sam, number, ["A001"])
      lend_all(sam, gogo, ["B001"])
      id = loan_id(sam, gogo, "B001")
      statuses = tasks.map_index(2, i => {
        if i == 0 {
          clerks[i].post_call(Server.loans.lend_instead(number, "B001", "", id)).status()
        } else {
          clerks[i].post_call(Server.loans.lend(number, "C001", "")).status()
        }
      })

      expect statuses.sorted() == [200, 400] and loans_on(sam, number).size == 2
      expect loans_on(sam, gogo).is_empty() == (statuses[0] == 200)
    })
  })
}

test "a book is on just one card, even if the server crashes or its disk fails as it's passed on"
    with scenarios {
  play(() => {
    Library { sam, ann, gogo, .. } = library()
    number = number_of(ann)
    lend_all(sam, gogo, ["B001"])
    wait(24h)
    passing = Server.loans.lend_instead(number, "B001", "", loan_id(sam, gogo, "B001"))
    same_call = sam.with_header("idempotency-key", "first")
    _ = simulate(() => same_call.post_call(passing))
    kill()
    start([])
    (stayed, moved) = (loans_on(sam, gogo), loans_on(sam, number))
    expect (stayed == ["B001 2027-03-22 2"] and moved.is_empty())
      or (stayed.is_empty() and moved == ["B001 2027-03-23 2"])

    expect same_call.send(passing).returned.name == "Gogo"
    expect loans_on(sam, gogo).is_empty() and loans_on(sam, number) == ["B001 2027-03-23 2"]
  })
}
