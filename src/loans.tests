// Lending a book.
import tasks
import server/scenarios { TestClient, anonymous, kill, start }
import ./account { joined }
import ./cards { CardReport }
import ./desk { walk_in }
import ./evidence { brought, number_of }
import ./levels { head_with_levels }
import ./main { play }
import ./people { invited }

// Sam is desk staff and Ann is a member. `gogo` is the number of a Basic card from the desk.
pub data Library { head: TestClient, sam: TestClient, ann: TestClient, gogo: Text }

pub fn library() -> Library {
  (head, (sam, _), ann) = (head_with_levels(), invited("sam", :staff), joined("ann"))
  gogo = walk_in(sam, "Gogo", [])
  Library { head, sam, ann, gogo }
}

pub fn lend_all(staff: TestClient, number: Str, books: [Str]) {
  for book in books { _ = staff.send(Server.loans.lend(number, book, "")) }
}

pub fn report_on(staff: TestClient, number: Str) -> CardReport {
  staff.send(Server.desk.card(number)).report
}

// Each of the card's loans, as its barcode, its due date and the renewals that are left.
pub fn loans_on(staff: TestClient, number: Str) -> List<Text> {
  report_on(staff, number).loans.map(it => Text("{it.barcode} {it.due} {it.renewals_left}"))
}

pub fn loan_id(staff: TestClient, number: Str, barcode: Str) -> Text {
  loans = report_on(staff, number).loans
  copy (loans.first_where(it => it.barcode == barcode) else panic("it isn't out")).id
}

pub const own_card = "That's your own card, so a colleague has to do this for you."

test "a card borrows up to the limit that its evidence earns" with scenarios {
  play(() => {
    Library { sam, gogo, .. } = library()
    lend_all(sam, gogo, ["B002"])
    _ = sam.send(Server.loans.lend(gogo, "B001", "Long Walk to Freedom"))
    expect loans_on(sam, gogo) == ["B001 2027-03-22 2", "B002 2027-03-22 2"]
    expect report_on(sam, gogo).loans.map(it => Text(it.title)) == ["Long Walk to Freedom", ""]

    for source in ["St Mary's", "St. Marys", "Ward 18"] {
      expect lend_all(sam, gogo, ["B003"]) fails e
        and e.message == "This card already has 2 of 2 out."
      sam.send(Server.evidence.record(gogo, brought("letter", source)))
    }

    lend_all(sam, gogo, ["B003"])
    if each(false, true) {
      kill()
      start([])
    }

    report = report_on(sam, gogo)
    expect (report.loans.size, report.level.limit) == (3, 5) and report.room == :may_borrow(2)
  })
}

test "a book that's out isn't lent again, however its barcode is typed" with scenarios {
  play(() => {
    Library { sam, ann, gogo, .. } = library()
    lend_all(sam, gogo, ["B001", "B002"])
    for number in [number_of(ann), copy gogo] {
      expect lend_all(sam, number, [" b001 "]) fails e
        and e.message == "It's already out to Gogo (card 100004)."
    }

    for typed in ["", " ", "B 01", "B12345678901234567890123456789012"] {
      expect lend_all(sam, number_of(ann), [typed]) fails e
        and e.message == "A barcode is 1 to 32 characters from A–Z, 0–9 and hyphen."
    }

    lend_all(sam, number_of(ann), ["b0001"])
    expect loans_on(sam, number_of(ann)) == ["B0001 2027-03-22 2"]
    expect loans_on(sam, gogo) == ["B001 2027-03-22 2", "B002 2027-03-22 2"]
  })
}

test "a title has up to 200 characters" with scenarios {
  play(() => {
    Library { sam, gogo, .. } = library()
    for (size, status) in [(201, 400), (200, 200)] {
      body: Text = "\{\"number\":\"{gogo}\",\"scanned\":\"B1\",\"title\":\"{"é".repeat(size)}\"}"
      expect sam.post("/_calls/loans/lend", body).status() == status
    }
  })
}

test "only staff lend, and not to their own card" with scenarios {
  play(() => {
    Library { head, sam, ann, gogo } = library()
    for staff in [copy head, copy sam] {
      expect lend_all(staff, number_of(staff), ["B001"]) fails e and e.message == own_card
    }

    for number in [number_of(ann), copy gogo] {
      expect lend_all(ann, number, ["B001"]) fails e and e.kind is :forbidden
      expect lend_all(anonymous(), number, ["B001"]) fails e and e.kind is :signed_out
    }

    expect lend_all(sam, "100005", ["B001"]) fails e and e.kind is :not_found
    lend_all(head, number_of(sam), ["B001"])
  })
}

test "two clerks who lend at once can't pass a limit, or lend one book twice" with scenarios {
  play(() => {
    simulate(only: [], () => {
      Library { head, sam, ann, gogo } = library()
      (clerks, numbers) = ([copy head, copy sam], [number_of(ann), number_of(sam)])
      lend_all(sam, gogo, ["B001"])
      for_one_place =
        tasks.map_index(2, i => clerks[i].post_call(Server.loans.lend(gogo, "C{i}", "")).status())
      expect for_one_place.sorted() == [200, 400] and loans_on(sam, gogo).size == 2

      for_one_book = tasks.map_index(2, i => {
        clerks[i].post_call(Server.loans.lend(numbers[1 - i], "D001", "")).status()
      })

      expect for_one_book.sorted() == [200, 400]
      expect numbers.flat_map(number => loans_on(sam, number)) == ["D001 2027-03-22 2"]
    })
  })
}

test "a loan is made once, even if the server crashes or its disk fails" with scenarios {
  play(() => {
    Library { sam, gogo, .. } = library()
    lending = Server.loans.lend(gogo, "B001", "")
    same_call = sam.with_header("idempotency-key", "first")
    _ = simulate(() => same_call.post_call(lending))
    expect "{same_call.send(lending)}" == "2027-03-22"
    kill()
    start([])
    expect loans_on(sam, gogo) == ["B001 2027-03-22 2"]
  })
}
