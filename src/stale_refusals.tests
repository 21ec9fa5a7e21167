// A refusal that's still showing when the loan that it named has ended.
import test_tabs { css }
import server/scenarios { wait }
import ./helpers/card_setup { number_of, report_on, walk_in }
import ./helpers/lending { Library, lend_all, library, loan_ended, loan_id, loans_on }
import ./helpers/tabs { answers, scan }
import ./loans
import ./main { play }

const button = "Lend it here instead: B001"
const ended = "B001 wasn't lent. {loan_ended}"

test "a refusal stays, but loses its name and its button, once a colleague returns the book"
    with scenarios, test_tabs {
  play(() => {
    Library { head, sam, ann, gogo } = library()
    lend_all(sam, gogo, ["B001"])
    tab = sam.open_tab("/desk/{number_of(ann)}")
    scan(tab, "B001")
    wait(3h)
    expect tab.screen().contains("Gogo") and tab.is_visible(button)

    _ = head.send(Server.loans.return_scanned("B001"))
    wait(1m)
    expect answers(tab) == [ended] and not tab.is_visible(button)
    expect not tab.screen().contains("Gogo") and not tab.screen().contains(gogo)
    scan(tab, "B001")
    expect loans_on(sam, number_of(ann)) == ["B001 2027-03-22 2"]
  })
}

type Ending = scanned_back | returned_from_card | passed_on | lent_again

test "whoever a refusal names, it names them for just as long as that loan lasts"
    with scenarios, test_tabs {
  set_time_limit(2m)
  play(() => {
    Library { head, sam, ann, gogo } = library()
    (holder, third) = (each(copy gogo, number_of(sam), number_of(ann)), walk_in(sam, "Thandi", []))
    lend_all(head, holder, ["B001", "B002"])
    wait(24h)
    (tab, id) = (sam.open_tab("/desk/{number_of(ann)}"), loan_id(head, holder, "B001"))
    for barcode in ["b001", "B002"] { scan(tab, barcode) }
    before = answers(tab)
    expect before.size == 2 and before.all(it => it.contains("(card {holder})"))
    _ = head.send(Server.loans.renew("B001", id))
    wait(1m)
    expect answers(tab) == before

    tab.set_network(each(:ok, :offline))
    match each(Ending.all) {
      :scanned_back => _ = head.send(Server.loans.return_scanned("B001"))
      :returned_from_card => _ = head.send(Server.loans.return_shown("B001", id))
      :passed_on => _ = head.send(Server.loans.lend_instead(third, "B001", "", id))
      :lent_again => {
        _ = head.send(Server.loans.return_scanned("B001"))
        lend_all(head, gogo, ["B001"])
      }
    }

    wait(5s)
    tab.set_network(:ok)
    wait(55s)
    expect answers(tab) == [Text(ended), before[1]] and not tab.is_visible(button)
  })
}

// ## When the book is now on this card

const here = "B001 is on this card, and due on 22 March 2027."

test "a press that worked isn't called not lent, after a minute of lost replies"
    with scenarios, test_tabs {
  play(() => {
    Library { sam, ann, gogo, .. } = library()
    lend_all(sam, gogo, ["B001"])
    tab = sam.open_tab("/desk/{number_of(ann)}")
    scan(tab, "B001")

    // If queries are lost too, the press waits out the outage, and then gets its own answer.
    (lost, answer) = each(
      ("", here),
      (
        "/_calls/",
        "B001 is lent, and due on 22 March 2027. It is back from Gogo (card 100004), on time.",
      ),
    )
    tab.set_network(:lost_reply(1000), only: lost)
    tab.click(button)
    wait(1m)
    tab.set_network(:ok)
    if tab.is_visible(button) { tab.click(button) }
    wait(15s)
    expect answers(tab) == [answer] and tab.screen().contains("Gogo") == (answer != here)
    expect loans_on(sam, number_of(ann)) == ["B001 2027-03-22 2"]
  })
}

type Press = not_made | on_its_way | left_behind

test "however the book came to this card, the answer says so for as long as that's true"
    with scenarios, test_tabs {
  set_time_limit(2m)
  play(() => {
    Library { head, sam, ann, gogo } = library()
    number = number_of(ann)
    lend_all(sam, gogo, ["B001"])
    if each(false, true) { lend_all(sam, number, ["C001"]) }  // B001 then fills the card.
    (tab, press) = (sam.open_tab("/desk/{number}"), each(Press.all))
    scan(tab, "B001")
    if press is not :not_made {
      tab.set_network(:late_request(1s))
      tab.click(button)
    }

    if each(false, true) {
      _ = head.send(Server.loans.lend_instead(number, "B001", "", loan_id(head, gogo, "B001")))
    } else {
      _ = head.send(Server.loans.return_scanned("B001"))
      wait(500ms)
      lend_all(head, number, ["B001"])
    }

    saved = report_on(head, number)
    if press is :left_behind { tab.click("Levels") }
    wait(5m)
    expect report_on(head, number) == saved
    expect not ["Gogo", "wasn't lent", "failed"].any(words => tab.screen().contains(words))
    if press is :left_behind { return }
    expect answers(tab) == [here] and tab.count(css(".alert.danger")) == 0

    _ = head.send(Server.loans.return_scanned("B001"))
    wait(5s)
    expect answers(tab).is_empty()
  })
}
