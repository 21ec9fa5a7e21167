// Returning a book.
import tasks
import test_tabs { css }
import server/scenarios { anonymous, checkpoint, stored_rows, wait }
import ./helpers/card_setup { number_of, own_card }
import ./helpers/lending { Library, lend_all, library, loan_ended, loan_id, loans_on }
import ./helpers/midnight { wait_for_last_minute_of }
import ./helpers/tabs { answers, count_on, scan }
import ./loans
import ./main { play }

test "a book that's scanned at the desk is returned, and then nothing shows who had it"
    with scenarios, test_tabs {
  play(() => {
    (Library { sam, ann, gogo, .. }, since) = (library(), checkpoint())
    _ = sam.send(Server.loans.lend(gogo, "B001", "Long Walk to Freedom"))
    expect stored_rows().any(row => row.key.contains("B001") and row.value.contains("Long Walk"))
    tab = sam.open_tab("/desk")
    tab.focus("Barcode to return")
    scan(tab, "b001")
    expect answers(tab) == ["B001 is back from Gogo (card 100004), on time."]
    scan(tab, "b001")
    expect answers(tab) == ["B001 wasn't returned. It isn't out."]

    for word in ["B001", "Long Walk"] {
      expect not stored_rows().any(row => "{row.key} {row.value}".contains(word))
      expect since.places_reached(word).is_empty()
    }

    lend_all(sam, number_of(ann), ["B001"])
    expect loans_on(sam, gogo).is_empty()
  })
}

test "a book is late once its day has ended in Cape Town" with scenarios, test_tabs {
  play(() => {
    Library { sam, gogo, .. } = library()
    lend_all(sam, gogo, ["B001", "B002"])
    wait_for_last_minute_of("2027-03-22")
    expect not sam.send(Server.loans.return_scanned("B001")).was_late
    wait(1m)
    tab = sam.open_tab("/desk")
    tab.focus("Barcode to return")
    scan(tab, "B002")
    expect answers(tab) == ["B002 is back from Gogo (card 100004), late."]
  })
}

test "a book is returned from its card's screen, which makes room for another"
    with scenarios, test_tabs {
  play(() => {
    Library { sam, gogo, .. } = library()
    lend_all(sam, gogo, ["B001", "B002"])
    tab = sam.open_tab("/desk/{gogo}")
    tab.click("Return B001")
    expect tab.is_visible("B001 is back from Gogo (card 100004), on time.")
    expect tab.texts(css(".loans .book")) == ["B002"]
    expect count_on(tab) == "1 of 2 out. This card can borrow 1 more."
    lend_all(sam, gogo, ["B003"])
  })
}

test "a return from a screen that shows an earlier loan is refused" with scenarios, test_tabs {
  play(() => {
    Library { head, sam, ann, gogo } = library()
    lend_all(sam, gogo, ["B001"])
    (tab, next) = (sam.open_tab("/desk/{gogo}"), each(number_of(ann), copy gogo))
    tab.set_network(:offline)
    _ = head.send(Server.loans.return_scanned("B001"))
    lend_all(head, next, ["B001"])
    tab.click("Return B001")
    tab.set_network(:ok)
    wait(10s)
    expect tab.screen().contains(loan_ended)
    expect loans_on(sam, next) == ["B001 2027-03-22 2"]
  })
}

test "a scanned return is made once and told once, whatever the network does"
    with scenarios, test_tabs {
  play(() => {
    Library { head, sam, ann, gogo } = library()
    lend_all(sam, gogo, ["B001"])
    tab = sam.open_tab("/desk")
    tab.set_network(each(:lost_reply(1), :repeat(5s)))
    tab.focus("Barcode to return")
    scan(tab, "B001")
    lend_all(head, number_of(ann), ["B001"])
    wait(45s)
    expect answers(tab) == ["B001 is back from Gogo (card 100004), on time."]
    expect loans_on(sam, number_of(ann)) == ["B001 2027-03-22 2"]
  })
}

test "only staff return a book, and not their own" with scenarios, test_tabs {
  play(() => {
    Library { head, sam, ann, .. } = library()
    (holder, colleague) = each((copy head, copy sam), (copy sam, copy head), (copy ann, copy sam))
    number = number_of(holder)
    lend_all(colleague, number, ["B001"])
    for call in [
      Server.loans.return_scanned("B001"),
      Server.loans.return_shown("B001", loan_id(colleague, number, "B001")),
    ] {
      expect holder.send(call) fails e
        and e.kind is :forbidden
        and (e.message == own_card or number == number_of(ann))
      expect ann.send(call) fails e and e.kind is :forbidden
      expect anonymous().send(call) fails e and e.kind is :signed_out
    }

    expect loans_on(colleague, number) == ["B001 2027-03-22 2"]
    for address in ["/", "/desk/{number}"] {
      expect not holder.open_tab(address).is_visible("Return B001")
    }
  })
}

test "when two clerks return one book at once, just one is told whose it was" with scenarios {
  play(() => {
    simulate(only: [], () => {
      Library { head, sam, gogo, .. } = library()
      lend_all(sam, gogo, ["B001"])
      shown = Server.loans.return_shown("B001", loan_id(sam, gogo, "B001"))
      replies = tasks.map_index(2, i => {
        if i == 0 {
          sam.post_call(shown)
        } else {
          head.post_call(Server.loans.return_scanned("B001"))
        }
      })

      expect replies.count(it => it.status() == 200) == 1
      expect replies.count(it => it.contains("Gogo")) == 1 and loans_on(sam, gogo).is_empty()
    })
  })
}
