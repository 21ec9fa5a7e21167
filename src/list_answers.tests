// The answers to Return and Renew: which of them stay, and where they're shown.
import test_tabs { BrowserTab, css }
import server/scenarios { TestClient, wait }
import ./helpers/card_setup { brought, record_all }
import ./helpers/lending { Library, lend_all, library, loans_on }
import ./helpers/tabs { answers, count_on, scan }
import ./main { play }

const anns_card = "100003"
const ten: [Str] = ["K01", "K02", "K03", "K04", "K05", "K06", "K07", "K08", "K09", "K10"]

// Ann has a Full card, with these books out since 1 March.
fn library_with(books: [Str]) -> Library {
  people = library()
  record_all(people.sam, people.ann, [brought("identity", "The city"), brought("bill", "The city")])
  lend_all(people.sam, anns_card, books)
  people
}

fn labeled(label: Str) -> Text { css("button[aria-label='{label}']") }

fn scroll_to(tab: BrowserTab, target: Str, y: F64) {
  tab.scroll_by(css(".brand"), 0.0, tab.bounding_box(target).y - y)
}

fn without_scrolling(tab: BrowserTab, act: fn()) {
  (heading, list) = (tab.bounding_box(css("h1")), tab.bounding_box(css(".loans")))
  act()
  wait(2s)

  // A return can shorten what's above the list, which Chromium makes up for in whole pixels.
  expect tab.bounding_box(css("h1")).y >= heading.y
  expect tab.bounding_box(css(".loans")).y < list.y + 1.0
}

// Unlike `click`, this fails if anything is over the button.
fn press(tab: BrowserTab, label: Str) {
  box = tab.bounding_box(labeled(label))
  without_scrolling(tab, () => {
    tab.point_at(labeled(label), box.width / 2.0, box.height / 2.0)
    tab.pointer_down()
    tab.pointer_up()
  })
}

data Window { width: Int, height: Int }

const phone = Window { width: 390, height: 800 }
const small_phone = Window { width: 360, height: 640 }
const desk = Window { width: 1280, height: 720 }

fn Window.open(self, who: TestClient, address: Str) -> BrowserTab {
  tab = who.open_tab(address)
  tab.resize(@width, @height)
  tab
}

fn Window.press_midway(self, tab: BrowserTab, label: Str) {
  scroll_to(tab, labeled(label), F64(@height) / 2.0)
  press(tab, label)
}

// `point_at` fails if something else is at that point, as it is in a button's rounded corners.
fn Window.expect_in_sight(self, tab: BrowserTab, target: Str) {
  box = tab.bounding_box(target)
  expect 0.0 <= box.x and box.x + box.width <= F64(@width)
  expect 0.0 <= box.y and box.y + box.height <= F64(@height)
  for (x, y) in [(0.5, 0.05), (0.05, 0.5), (0.95, 0.5), (0.5, 0.95), (0.85, 0.85)] {
    tab.point_at(target, box.width * x, box.height * y)
  }

  expect tab.bounding_box(target) == box
}

fn saying(text: Str) -> Text { css(".below-list p", text: text) }

test "ten books are renewed from the top with a click each, and leave one answer"
    with scenarios, test_tabs {
  play(() => {
    sam = library_with(ten).sam
    wait(24h)
    tab = desk.open(sam, "/desk/{anns_card}")
    top = tab.bounding_box(labeled("Renew K01"))
    for book in ten {
      expect tab.bounding_box(labeled("Renew {book}")) == top
      press(tab, "Renew {book}")
      desk.expect_in_sight(tab, saying("{book} is now due on 23 March 2027."))
    }

    expect loans_on(sam, anns_card) == ten.map(it => Text("{it} 2027-03-23 1"))
    expect answers(tab) == ["K10 is now due on 23 March 2027."]
  })
}

test "a book that's renewed and then returned is only said to be back" with scenarios, test_tabs {
  play(() => {
    sam = library_with(ten).sam
    wait(24h)
    tab = phone.open(sam, "/desk/{anns_card}")
    for label in ["Renew K01", "Return K01"] { phone.press_midway(tab, label) }
    back = "K01 is back from ann (card 100003), on time."
    expect answers(tab) == [back]
    phone.expect_in_sight(tab, saying(back))
  })
}

const overdue = "wasn't renewed. It's overdue, so ask at the desk to have it renewed."
const not_later = "wasn't renewed. Renewing it today wouldn't make it due any later."

test "a member's phone shows the answer to Renew, clear of its bar" with scenarios, test_tabs {
  set_time_limit(2m)
  play(() => {
    Library { sam, ann, .. } = library()
    record_all(sam, ann, [brought("school", "Luhlaza")])
    lend_all(sam, anns_card, ["A1", "A2", "A3", "A4", "A5"][..each(5, 1)])
    (window, is_overdue) = (each(phone, small_phone), each(false, true))
    wait(24h * if is_overdue { 22 } else { 1 })
    tab = window.open(ann, "/")
    window.press_midway(tab, "Renew A1")
    for link in ["My card", "Levels"] { window.expect_in_sight(tab, css("nav a", text: link)) }
    if is_overdue {
      for target in [saying("A1 {overdue}"), labeled("Dismiss A1")] {
        window.expect_in_sight(tab, target)
      }

      press(tab, "Dismiss A1")
      expect answers(tab).is_empty()
    } else {
      window.expect_in_sight(tab, saying("A1 is now due on 23 March 2027."))
    }
  })
}

test "ten refusals on a small phone are each in sight, and can then all be dismissed"
    with scenarios, test_tabs {
  set_time_limit(2m)
  play(() => {
    Library { sam, ann, .. } = library_with(ten)
    wait(24h * 22)
    tab = small_phone.open(ann, "/")
    for book in ten {
      small_phone.press_midway(tab, "Renew {book}")
      for target in [saying("{book} {overdue}"), labeled("Dismiss {book}")] {
        small_phone.expect_in_sight(tab, target)
      }
    }

    expect answers(tab) == ten.map(it => Text("{it} {overdue}"))
    for book in ten {
      scroll_to(tab, labeled("Dismiss {book}"), 320.0)
      small_phone.expect_in_sight(tab, labeled("Dismiss {book}"))
      tab.click("Dismiss {book}")
      wait(1s)
    }

    expect answers(tab).is_empty()
    expect loans_on(sam, anns_card) == ten.map(it => Text("{it} 2027-03-22 2"))
  })
}

test "a press leaves a scan's refusal and another book's, and none is printed or shown on Desk"
    with scenarios, test_tabs {
  play(() => {
    Library { sam, gogo, .. } = library_with(ten)
    lend_all(sam, gogo, ["B001"])
    window = each(desk, small_phone)
    tab = window.open(sam, "/desk/{anns_card}")
    scan(tab, "B001")
    for label in ["Renew K01", "Return K02", "Return K03"] { window.press_midway(tab, label) }
    back = "K03 is back from ann (card 100003), on time."
    expect answers(tab)
      == ["B001 wasn't lent. It's already out to Gogo (card 100004).", "K01 {not_later}", back]
    expect tab.is_visible("Lend it here instead: B001")
    window.expect_in_sight(tab, saying(back))

    tab.set_printing(true)
    expect answers(tab).is_empty()
    tab.set_printing(false)
    tab.click("Desk")
    expect not ["B001", "K01", "K02", "K03"].any(book => tab.screen().contains(book))
  })
}

// ## How long an answer stays, and where

// Ann has K01 to K09 and Gogo has B001. All were lent today, so none can be renewed.
fn library_today() -> Library {
  people = library_with(ten[..9])
  lend_all(people.sam, people.gogo, ["B001"])
  people
}

fn Window.is_at_foot(self, tab: BrowserTab, text: Str) -> Bool {
  box = tab.bounding_box(saying(text))
  tab.texts(css(".pinned p")) == [text] and F64(@height) * 0.6 < box.y < F64(@height) - box.height
}

fn is_below_list(tab: BrowserTab, text: Str) -> Bool {
  list = tab.bounding_box(css(".loans"))
  tab.bounding_box(css(".below-list .alert", showing: text)).y >= list.y + list.height
}

test "a scan moves a refusal from the foot of the window to below the list"
    with scenarios, test_tabs {
  play(() => {
    tab = small_phone.open(library_today().sam, "/desk/{anns_card}")
    is_passed_on = each(false, true)
    if is_passed_on { scan(tab, "B001") }
    small_phone.press_midway(tab, "Renew K01")
    expect small_phone.is_at_foot(tab, "K01 {not_later}")

    if is_passed_on { tab.click("Lend it here instead: B001") } else { scan(tab, "K10") }
    expect answers(tab) is [lent, _] and lent.contains("is lent, and due on 22 March 2027.")
    expect is_below_list(tab, "K01 {not_later}") and tab.count(css(".pinned")) == 0
  })
}

test "dismissing the latest refusal brings no earlier one forward" with scenarios, test_tabs {
  play(() => {
    tab = phone.open(library_today().ann, "/")
    for book in ["K01", "K02", "K01", "K03"] { phone.press_midway(tab, "Renew {book}") }
    expect answers(tab).size == 3 and phone.is_at_foot(tab, "K03 {not_later}")

    press(tab, "Dismiss K03")
    expect answers(tab) == ["K02 {not_later}", "K01 {not_later}"]
    expect answers(tab).all(it => is_below_list(tab, it))
  })
}

test "answers go together, a minute after the latest" with scenarios, test_tabs {
  play(() => {
    tab = library_today().sam.open_tab("/desk/{anns_card}")
    scan(tab, "K10")
    wait(40s)
    tab.click("Return K01")
    wait(40s)
    expect answers(tab)
      == ["K10 is lent, and due on 22 March 2027.", "K01 is back from ann (card 100003), on time."]
    wait(21s)
    expect answers(tab).is_empty()
  })
}

test "the spare room at the page's end lasts until its screen is left" with scenarios, test_tabs {
  play(() => {
    tab = desk.open(library_today().sam, "/desk/{anns_card}")
    at_first = tab.bounding_box(css("main")).height
    desk.press_midway(tab, "Renew K01")
    press(tab, "Dismiss K01")
    expect tab.bounding_box(css("main")).height > at_first

    for link in ["Desk", "ann"] { tab.click(link) }
    expect answers(tab).is_empty() and tab.bounding_box(css("main")).height == at_first
  })
}

test "the answer to returning a card's last book is in sight, above a phone's bar"
    with scenarios, test_tabs {
  play(() => {
    Library { sam, gogo, .. } = library_today()
    tab = small_phone.open(sam, "/desk/{gogo}")
    tab.click("Return B001")
    back = saying("B001 is back from Gogo (card 100004), on time.")
    small_phone.expect_in_sight(tab, back)
    box = tab.bounding_box(back)
    expect box.y + box.height <= tab.bounding_box(css(".shell nav")).y
    expect count_on(tab) == "0 of 2 out. This card can borrow 2 more."
    expect tab.is_visible("No books are out.")
  })
}

// ## Wherever the button is, and whatever else is showing

fn Window.expect_answer_in_sight(self, tab: BrowserTab, book: Str) {
  @expect_in_sight(tab, css(".below-list p", showing: book))
  if tab.count(labeled("Dismiss {book}")) > 0 { @expect_in_sight(tab, labeled("Dismiss {book}")) }
}

// Only a key can press a button that's out of sight. The page then follows the keyboard's focus.
fn press_at(window: Window, tab: BrowserTab, label: Str, y: Int) {
  is_by_key = not (0 < y < window.height)
  if is_by_key { tab.focus(label) }
  scroll_to(tab, labeled(label), F64(y))
  if is_by_key { tab.press("enter") } else { press(tab, label) }
}

test "the answer is in sight in any window, however far the page was scrolled"
    with scenarios, test_tabs {
  set_time_limit(5m)
  play(() => {
    Library { sam, ann, .. } = library_with([])
    longest = ten.map(it => it.pad_start(32, 'W'))
    lend_all(sam, anns_card, longest.map(it => it[..]))
    wait(24h)

    // The bar is at the bottom up to 768 pixels.
    window =
      each(small_phone, Window { width: 768, height: 1024 }, Window { width: 769, height: 640 })
    is_at_desk = each(false, true)
    tab = if is_at_desk { window.open(sam, "/desk/{anns_card}") } else { window.open(ann, "/") }
    foot = window.height - 86
    for y in [foot, 54, -9999, 9999] {
      for row in ["first", "last"] {
        book = copy tab.texts(css(".loans li:{row}-child strong"))[0]
        for button in if is_at_desk { ["Renew", "Return"][..] } else { ["Renew"][..] } {
          press_at(window, tab, "{button} {book}", y)
          window.expect_answer_in_sight(tab, book)

          // The next press at the foot of the window would be under this answer.
          if y != foot { continue }
          if tab.count(labeled("Dismiss {book}")) > 0 {
            tab.click("Dismiss {book}")
          } else {
            wait(61s)
          }
        }
      }
    }
  })
}

test "no notice covers the answer, and each can still be dismissed" with scenarios, test_tabs {
  set_time_limit(2m)
  play(() => {
    Library { sam, gogo, .. } = library_with(ten)
    window = each(small_phone, Window { width: 800, height: 640 }, desk)
    tab = window.open(sam, "/desk/{gogo}")
    tab.set_network(:late_reply(400ms))
    scan(tab, "K01")
    for link in ["Desk", "ann"] { tab.click(link) }
    wait(2s)
    window.press_midway(tab, "Renew K02")
    window.expect_answer_in_sight(tab, "K02")
    window.expect_in_sight(tab, css(".toasts button", text: "OK"))
    tab.click("OK")

    tab.set_network(:offline)
    window.press_midway(tab, "Renew K03")
    wait(40s)
    window.expect_answer_in_sight(tab, "K03")
    window.expect_in_sight(tab, css("#notices button"))
  })
}

test "an answer that takes a refusal off the end of the page doesn't scroll it"
    with scenarios, test_tabs {
  play(() => {
    Library { sam, ann, .. } = library()
    lend_all(sam, anns_card, ["A1"])
    wait(24h)
    lend_all(sam, anns_card, ["A2"])
    tab = phone.open(ann, "/")
    for label in ["Renew A2", "Renew A1"] { phone.press_midway(tab, label) }
    scroll_to(tab, labeled("Renew A2"), 100.0)
    press(tab, "Renew A2")
    phone.expect_answer_in_sight(tab, "A2")
  })
}

// The answer can come between the two halves of a double click, under the pointer.
test "a double click on the answer doesn't scroll the page" with scenarios, test_tabs {
  play(() => {
    tab = small_phone.open(library_with(ten).sam, "/desk/{anns_card}")
    small_phone.press_midway(tab, "Renew K09")
    without_scrolling(tab, () => tab.double_click(saying("K09 {not_later}")))
  })
}

// ## Any presses, against a plain model of the answers

type Book = Int where 0 <= it <= 2
type Step = renew(Book) | give_back(Book) | dismiss(Book) | scan(Book) | wait_a_minute
type Steps = List<Step> where 8 <= it.size <= 14

data Said { book: Text, text: Text, is_refusal: Bool, is_latest: Bool = true }

// `renewable` has the books that haven't been renewed or returned today.
data Model { said: List<Said> = [], renewable: List<Text> }

fn Model.answer(edit self, book: Str, text: Str, is_refusal: Bool = false) {
  @said.retain(it => it.is_refusal and it.book != book)
  for edit it in @said { it.is_latest = false }
  @said.push(Said { book, text: "{book} {text}", is_refusal })
  @renewable.retain(it => it != book)
}

// Returns false if there's no such button.
fn press_if_shown(window: Window, tab: BrowserTab, label: Str) -> Bool {
  if tab.count(labeled(label)) == 0 { return false }
  of_scans = tab.count(css(".below-form p"))
  window.press_midway(tab, label)
  expect tab.count(css(".below-form p")) == of_scans
  true
}

fn Model.take_step(edit self, window: Window, tab: BrowserTab, step: Step) {
  match step {
    :renew(at) => if press_if_shown(window, tab, "Renew {ten[at]}") {
      if @renewable.has(ten[at]) { return @answer(ten[at], "is now due on 23 March 2027.") }
      @answer(ten[at], not_later, is_refusal: true)
    }
    :give_back(at) => if press_if_shown(window, tab, "Return {ten[at]}") {
      @answer(ten[at], "is back from ann (card 100003), on time.")
    }
    :dismiss(at) => if @said.any(it => it.book == ten[at] and it.is_refusal) {
      tab.click(css(".below-list [aria-label='Dismiss {ten[at]}']"))
      @said.retain(it => it.book != ten[at])
    }
    :scan(at) => {
      scan(tab, ten[at])
      @said.retain(it => it.is_refusal and it.book != ten[at])
      for edit it in @said { it.is_latest = false }
    }
    :wait_a_minute => {
      wait(61s)
      @said.retain(it => it.is_refusal)
    }
  }
}

test "after any presses, the latest answer and the refusals are left, and only it covers a book" (
  is_phone: Bool,
  steps: Steps,
) with scenarios, test_tabs {
  set_time_limit(2m)
  play(() => {
    sam = library_with(ten[..2]).sam
    wait(24h)
    lend_all(sam, anns_card, ten[2..])
    window = if is_phone { small_phone } else { desk }
    tab = window.open(sam, "/desk/{anns_card}")
    var model = Model { renewable: ["K01", "K02"] }
    for step in steps {
      model.take_step(window, tab, step)
      expect tab.texts(css(".below-list p")).sorted() == model.said.map(it => copy it.text).sorted()
      list = tab.bounding_box(css(".loans"))
      for earlier in model.said.filter(it => not it.is_latest) {
        expect tab.bounding_box(saying(earlier.text)).y >= list.y + list.height
      }
    }
  })
}
