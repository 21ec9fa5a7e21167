// What's said about a book stays on its own screen.
import test_tabs { BrowserTab, css }
import server/scenarios { TestClient, becomes_true, wait }
import ./account
import ./helpers/card_setup { walk_in }
import ./helpers/lending { Library, lend_all, library, loans_on }
import ./helpers/tabs { answers, scan }
import ./helpers/users { sign_in_by_form, signed_in }
import ./loans
import ./main { play }

fn notices(tab: BrowserTab) -> List<Text> {
  tab.texts(css(".toasts [data-kind=error]")).map(it => Text("{it.cut('.').0}."))
}

fn shows_any(tab: BrowserTab, words: [Str]) -> Bool {
  shown = tab.screen()
  words.any(word => shown.contains(word))
}

// A change of password ends the account's other sessions.
fn end_session(tab: BrowserTab, name: Str) {
  signed_in(name).send(Server.account.change_password("a-password", "another-password"))
  expect becomes_true(3s, () => tab.is_visible("Your session has ended."))
}

test "the answer to Return or Renew doesn't follow the clerk" with scenarios, test_tabs {
  play(() => {
    Library { sam, gogo, .. } = library()
    _ = walk_in(sam, "Thandi", [])
    lend_all(sam, gogo, ["F1", "B001"])
    wait(24h)
    tab = sam.open_tab("/desk/{gogo}")
    (button, answer) = each(
      ("Return F1", "F1 is back from Gogo (card 100004), on time."),
      ("Renew F1", "F1 is now due on 23 March 2027."),
    )
    tab.click(button)
    expect tab.is_visible(answer)
    if each(false, true) {
      end_session(tab, "sam")
    } else {
      for link in ["Desk", "Thandi"] { tab.click(link) }
    }

    expect not shows_any(tab, ["F1", "Gogo"])
  })
}

test "a scan that fails after its screen was left is only told by its card's number"
    with scenarios, test_tabs {
  play(() => {
    Library { sam, gogo, .. } = library()
    lwazi = walk_in(sam, "Lwazi", [])
    lend_all(sam, gogo, ["B001"])
    tab = sam.open_tab("/desk/{lwazi}")
    tab.set_network(:late_reply(400ms))
    for barcode in ["L1", "B001"] { scan(tab, barcode) }
    tab.click("Desk")
    wait(5m)
    tab.click("ann")
    expect loans_on(sam, lwazi) == ["L1 2027-03-22 2"]
    expect not shows_any(tab, ["L1", "B001", "Gogo", gogo[..]])
    scan(tab, "A1")
    expect notices(tab) == ["A scan failed on card 100005."]

    if each(false, true) {
      tab.click("OK")
    } else {
      end_session(tab, "sam")
      expect not shows_any(tab, ["failed", "A1", "B001", "Gogo", lwazi[..]])
      sign_in_by_form(tab, "sam", "another-password")
      expect tab.is_visible("Barcode to lend") and answers(tab).is_empty()
    }

    expect notices(tab).is_empty()
  })
}

test "a scan that finds the session ended is told of once the clerk has signed in again"
    with scenarios, test_tabs {
  play(() => {
    Library { sam, gogo, .. } = library()
    tab = sam.open_tab("/desk/{gogo}")
    tab.set_network(:late_request(1s))
    for barcode in ["G1", "G2"] { scan(tab, barcode) }
    if each(false, true) { tab.hide() }  // A hidden tab only finds out from the scan's reply.
    signed_in("sam").send(Server.account.change_password("a-password", "another-password"))
    wait(5s)
    tab.show()
    expect tab.is_visible("Your session has ended.") and not shows_any(tab, ["G1", "Gogo"])
    sign_in_by_form(tab, "sam", "another-password")
    expect answers(tab) == ["G1 wasn't lent. Please sign in.", "G2 wasn't lent. Please sign in."]
  })
}

// ## Every way to ask about a book

table Deed     | failure: Str {
  lend         | "A scan failed on card 100003."
  pass_on      | "A loan failed on card 100003."
  scan_back    | "A scan failed on Desk."
  press_return | "A return failed on card 100004."
  press_renew  | "A renewal failed on card 100004."
}

// Gogo has B001.
fn Deed.open(self, clerk: TestClient) -> BrowserTab {
  tab = clerk.open_tab(match self {
    :lend | :pass_on => "/desk/100003"
    :scan_back => "/desk"
    :press_return | :press_renew => "/desk/100004"
  })

  if self is :pass_on { scan(tab, "B001") }
  tab
}

fn Deed.ask(self, tab: BrowserTab) {
  match self {
    :lend | :scan_back => scan(tab, "B001")
    :pass_on => tab.click("Lend it here instead: B001")
    :press_return => tab.click("Return B001")
    :press_renew => tab.click("Renew B001")
  }
}

type Course = answered_first | answered_late | overtaken | offline | replies_lost

test "however it goes, the next screen says only whether it failed" with scenarios, test_tabs {
  set_time_limit(2m)
  play(() => {
    Library { head, sam, gogo, .. } = library()
    lend_all(sam, gogo, ["B001"])
    wait(24h)
    (deed, course) = (each(Deed.all), each(Course.all))
    (tab, untouched) = (deed.open(sam), sam.open_tab("/levels", browser: "other"))
    match course {
      :answered_first => {}
      :answered_late => tab.set_network(:late_reply(1s))
      :overtaken => tab.set_network(:late_request(1s))
      :offline => tab.set_network(:offline)
      :replies_lost => tab.set_network(:lost_reply(100))
    }

    deed.ask(tab)
    if course is :overtaken { _ = head.send(Server.loans.return_scanned("B001")) }
    tab.click("Levels")
    for second in 0..70 {
      if second == 60 { tab.set_network(:ok) }
      expect tab.count(css("#barcode")) == 1 or not shows_any(tab, ["B001", "Gogo"])
      wait(1s)
    }

    has_failed = match course {
      :answered_first => false
      :answered_late => deed is :lend
      :overtaken => deed is not :lend
      :offline | :replies_lost => true
    }

    if has_failed {
      told = deed.failure.replace(
        "failed",
        if course is :replies_lost { "may have failed" } else { "failed" },
      )
      expect notices(tab) == [told]
      tab.click("Dismiss")
    }

    expect tab.screen() == untouched.screen()
  })
}

test "whenever the session ends, the sign-in screen says nothing of a book"
    with scenarios, test_tabs {
  set_time_limit(2m)
  play(() => {
    Library { sam, gogo, .. } = library()
    lend_all(sam, gogo, ["B001"])
    wait(24h)
    deed = each(Deed.all)
    tab = deed.open(sam)
    untouched = sam.open_tab(tab.address(), browser: "other")
    tab.set_network(each(:ok, :late_reply(1500ms), :late_request(1500ms)))
    deed.ask(tab)
    end_session(tab, "sam")
    for _ in 0..5 {
      wait(1s)
      expect tab.screen() == untouched.screen()
    }
  })
}
