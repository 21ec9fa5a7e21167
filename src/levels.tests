import test_tabs { css, open_tab }
import server/scenarios { TestClient }
import ./account { signed_in }
import ./main { play }

// Returns the head librarian, of a library that has the suggested levels.
pub fn head_with_levels() -> TestClient {
  head = signed_in("admin")
  if head.send(Server.kinds.list()).is_empty() { head.send(Server.levels.start_from_suggestion()) }
  head
}

test "a new library has only the basic card, until it takes the suggested levels"
    with scenarios, test_tabs {
  play(() => {
    visitor = open_tab("/levels", browser: "phone")
    expect visitor.texts(css(".level-tile h2")) == ["Basic"]
    expect not visitor.is_visible("Start with the suggested levels")

    signed_in("admin").open_tab("/levels").click("Start with the suggested levels")
    visitor.reload()
    expect visitor.texts(css(".level-tile h2")) == ["Basic", "Community", "Full"]
    expect visitor.texts(css(".level-tile hgroup p"))
      == ["Borrow 2 books at a time", "Borrow 5 books at a time", "Borrow 10 books at a time"]
    expect visitor.texts(css(".rank-2 .choices li")) == [
      "2 × Community letter + 1 × School reference",
      "or 2 × Community letter + 1 × ID or permit",
      "or 1 × ID or permit + 1 × Utility bill",
    ]
  })
}

test "the suggested levels can't replace the library's own" with scenarios {
  play(() => {
    expect head_with_levels().send(Server.levels.start_from_suggestion()) fails e
      and e.message == "The library already has evidence of its own."
  })
}

test "a kind can't be retired while a level asks for it" with scenarios {
  play(() => {
    expect head_with_levels().send(Server.kinds.set_retired("letter", true)) fails e
      and e.message.starts_with("A level still asks for that.")
  })
}
