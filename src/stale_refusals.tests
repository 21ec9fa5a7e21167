// A refusal that's still showing when the loan that it named has ended.
import test_tabs { BrowserTab, css }
import server/scenarios { wait }
import ./evidence { number_of }
import ./loan_forms { answers, scan }
import ./loans { Library, lend_all, library, loan_id, loans_on }
import ./main { play }

const button = "Lend it here instead: B001"
const ended = "B001 wasn't lent. That loan has ended."

test "a refusal stays, but loses its name and its button, once a colleague returns the book"
    with scenarios, test_tabs {
  play(() => {
    Library { head, sam, ann, gogo } = library()
    lend_all(sam, gogo, ["B001"])
    tab = sam.open_tab("/desk/{number_of(ann)}")
    scan(tab, "B001")
    wait(3h)
    expect tab.screen().contains("Gogo") and tab.is_visible(button)

    _ = head.send(Server.loans.return_scanned("B001"))
    wait(1m)
    expect answers(tab) == [ended] and not tab.is_visible(button)
    expect not tab.screen().contains("Gogo") and not tab.screen().contains(gogo)
    scan(tab, "B001")
    expect loans_on(sam, number_of(ann)) == ["B001 2027-03-22 2"]
  })
}
