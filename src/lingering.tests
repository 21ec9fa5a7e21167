// What's said about a book stays on its own screen.
import test_tabs { BrowserTab, css }
import server/scenarios { TestClient, becomes_true, wait }
import ./account { sign_in_by_form, signed_in }
import ./desk { walk_in }
import ./loan_forms { answers, scan }
import ./loans { Library, lend_all, library, loans_on }
import ./main { play }

fn notices(tab: BrowserTab) -> List<Text> { tab.texts(css(".failures p")) }

fn shows_any(tab: BrowserTab, words: [Str]) -> Bool {
  shown = tab.screen()
  words.any(word => shown.contains(word))
}

// A change of password ends the account's other sessions.
fn end_session(tab: BrowserTab, name: Str) {
  signed_in(name).send(Server.account.change_password("a-password", "another-password"))
  expect becomes_true(3s, () => tab.is_visible("Your session has ended."))
}

test "the answer to Return or Renew doesn't follow the clerk" with scenarios, test_tabs {
  play(() => {
    Library { sam, gogo, .. } = library()
    _ = walk_in(sam, "Thandi", [])
    lend_all(sam, gogo, ["F1", "B001"])
    wait(24h)
    tab = sam.open_tab("/desk/{gogo}")
    (button, answer) = each(
      ("Return F1", "F1 is back from Gogo (card 100004), on time."),
      ("Renew F1", "F1 is now due on 23 March 2027."),
    )
    tab.click(button)
    expect tab.is_visible(answer)
    if each(false, true) {
      end_session(tab, "sam")
    } else {
      for link in ["Desk", "Thandi"] { tab.click(link) }
    }

    expect not shows_any(tab, ["F1", "Gogo"])
  })
}

test "a scan that fails after its screen was left is only told by its card's number"
    with scenarios, test_tabs {
  play(() => {
    Library { sam, gogo, .. } = library()
    lwazi = walk_in(sam, "Lwazi", [])
    lend_all(sam, gogo, ["B001"])
    tab = sam.open_tab("/desk/{lwazi}")
    tab.set_network(:late_reply(400ms))
    for barcode in ["L1", "B001"] { scan(tab, barcode) }
    tab.click("Desk")
    wait(5m)
    tab.click("ann")
    expect loans_on(sam, lwazi) == ["L1 2027-03-22 2"]
    expect not shows_any(tab, ["L1", "B001", "Gogo", gogo[..]])
    scan(tab, "A1")
    expect notices(tab) == ["A scan failed on card 100005."]

    if each(false, true) {
      tab.click("Dismiss: A scan failed on card 100005.")
    } else {
      end_session(tab, "sam")
      expect not shows_any(tab, ["failed", "A1", "B001", "Gogo", lwazi[..]])
      sign_in_by_form(tab, "sam", "another-password")
      expect tab.is_visible("Barcode to lend") and answers(tab).is_empty()
    }

    expect notices(tab).is_empty()
  })
}
