// Lending a book.
import tasks
import server/scenarios { anonymous, kill, start }
import ./evidence
import ./helpers/card_setup { brought, number_of, own_card, report_on }
import ./helpers/lending { Library, lend_all, library, loans_on }
import ./main { play }

test "a card borrows up to the limit that its evidence earns" with scenarios {
  play(() => {
    Library { sam, gogo, .. } = library()
    lend_all(sam, gogo, ["B002"])
    _ = sam.send(Server.loans.lend(gogo, "B001", "Long Walk to Freedom"))
    expect loans_on(sam, gogo) == ["B001 2027-03-22 2", "B002 2027-03-22 2"]
    expect report_on(sam, gogo).loans.map(it => Text(it.title)) == ["Long Walk to Freedom", ""]

    for source in ["St Mary's", "St. Marys", "Ward 18"] {
      expect lend_all(sam, gogo, ["B003"]) fails e
        and e.message == "This card already has 2 of 2 out."
      sam.send(Server.evidence.record(gogo, brought("letter", source)))
    }

    lend_all(sam, gogo, ["B003"])
    if each(false, true) {
      kill()
      start([])
    }

    report = report_on(sam, gogo)
    expect (report.loans.size, report.level.limit) == (3, 5) and report.room == :may_borrow(2)
  })
}

test "a book that's out isn't lent again, however its barcode is typed" with scenarios {
  play(() => {
    Library { sam, ann, gogo, .. } = library()
    lend_all(sam, gogo, ["B001", "B002"])
    for number in [number_of(ann), copy gogo] {
      expect lend_all(sam, number, [" b001 "]) fails e
        and e.message == "It's already out to Gogo (card 100004)."
    }

    for typed in ["", " ", "B 01", "B12345678901234567890123456789012"] {
      expect lend_all(sam, number_of(ann), [typed]) fails e
        and e.message == "A barcode is 1 to 32 characters from A–Z, 0–9 and hyphen."
    }

    lend_all(sam, number_of(ann), ["b0001"])
    expect loans_on(sam, number_of(ann)) == ["B0001 2027-03-22 2"]
    expect loans_on(sam, gogo) == ["B001 2027-03-22 2", "B002 2027-03-22 2"]
  })
}

test "a title has up to 200 characters" with scenarios {
  play(() => {
    Library { sam, gogo, .. } = library()
    for (size, status) in [(201, 400), (200, 200)] {
      body: Text = "\{\"number\":\"{gogo}\",\"scanned\":\"B1\",\"title\":\"{"é".repeat(size)}\"}"
      expect sam.post("/_calls/loans/lend", body).status() == status
    }
  })
}

test "only staff lend, and not to their own card" with scenarios {
  play(() => {
    Library { head, sam, ann, gogo } = library()
    for staff in [copy head, copy sam] {
      expect lend_all(staff, number_of(staff), ["B001"]) fails e and e.message == own_card
    }

    for number in [number_of(ann), copy gogo] {
      expect lend_all(ann, number, ["B001"]) fails e and e.kind is :forbidden
      expect lend_all(anonymous(), number, ["B001"]) fails e and e.kind is :signed_out
    }

    expect lend_all(sam, "100005", ["B001"]) fails e and e.kind is :not_found
    lend_all(head, number_of(sam), ["B001"])
  })
}

test "two clerks who lend at once can't pass a limit, or lend one book twice" with scenarios {
  play(() => {
    simulate(only: [], () => {
      Library { head, sam, ann, gogo } = library()
      (clerks, numbers) = ([copy head, copy sam], [number_of(ann), number_of(sam)])
      lend_all(sam, gogo, ["B001"])
      for_one_place =
        tasks.map_index(2, i => clerks[i].post_call(Server.loans.lend(gogo, "C{i}", "")).status())
      expect for_one_place.sorted() == [200, 400] and loans_on(sam, gogo).size == 2

      for_one_book = tasks.map_index(2, i => {
        clerks[i].post_call(Server.loans.lend(numbers[1 - i], "D001", "")).status()
      })

      expect for_one_book.sorted() == [200, 400]
      expect numbers.flat_map(number => loans_on(sam, number)) == ["D001 2027-03-22 2"]
    })
  })
}

test "a loan is made once, even if the server crashes or its disk fails" with scenarios {
  play(() => {
    Library { sam, gogo, .. } = library()
    lending = Server.loans.lend(gogo, "B001", "")
    same_call = sam.with_header("idempotency-key", "first")
    _ = simulate(() => same_call.post_call(lending))
    expect "{same_call.send(lending)}" == "2027-03-22"
    kill()
    start([])
    expect loans_on(sam, gogo) == ["B001 2027-03-22 2"]
  })
}
