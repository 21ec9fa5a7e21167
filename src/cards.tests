import test_tabs { open_tab }
import server/scenarios
import ./account { join_by_form, joined }
import ./main { play }

test "whoever joins gets a card of their own" with scenarios, test_tabs {
  play(() => {
    _ = joined("ann")
    tab = open_tab("/")
    join_by_form(tab, "bo")
    expect tab.is_visible("bo, card 100003")
    tab.click("Sign out")
    expect tab.is_visible("Sign in") and not tab.is_visible("bo, card 100003")
  })
}
