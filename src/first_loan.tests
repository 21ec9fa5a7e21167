// The example in README.md, from an empty library to a card that rises and borrows a book.
import test_tabs { BrowserTab, css, open_tab }
import server/scenarios { wait }
import ./helpers/tabs { answers, count_on, scan }
import ./helpers/users { sign_in_by_form }
import ./main { play }

// With no `expires`, the form's own suggestion is left.
fn record_letter(tab: BrowserTab, source: Str, expires: Str?) {
  tab.click("Record evidence")
  tab.type("Kind", "letter")
  tab.type("Source", source)
  if expires is some(day) { tab.type("Expiry date", day) }
  tab.click("Record")
}

fn follow_the_example(expires: Str?, last_day: Str, due: Str) {
  tab = open_tab("/")
  sign_in_by_form(tab, "admin", "a-password")
  for target in ["Levels", "Start with the suggested levels", "Desk", "New card"] {
    tab.click(target)
  }

  tab.type(css("dialog input"), "Thandi")
  tab.click("Issue the card")
  expect tab.texts(css(".face .level")) == ["Basic"] and tab.is_visible("Borrow 2 books at a time")

  for source in ["St Mary's", "st marys"] { record_letter(tab, source, expires) }
  expect tab.texts(css(".face .level")) == ["Basic"]
  expect tab.texts(css(".evidence .what"))
    == ["Community letter from St Mary's", "Community letter from st marys"]
  expect tab.texts(css(".evidence .badge")) == ["Counts", "Same source, counted once"]

  record_letter(tab, "Ward 8", expires)
  expect tab.is_visible("Community until {last_day}")

  scan(tab, "B001")
  expect answers(tab) == ["B001 is lent, and due on {due}."]
  expect count_on(tab) == "1 of 5 out. This card can borrow 4 more."
}

test "in an empty library, a card rises on letters from two sources and borrows a book"
    with scenarios, test_tabs {
  play(() => follow_the_example("2027-12-31", "31 December 2027", "22 March 2027"))
}

test "with the suggested expiry date, the example runs on a leap day too"
    with scenarios, test_tabs {
  play(() => {
    wait(24h * 365)
    follow_the_example(none, "28 February 2029", "21 March 2028")
  })
}
