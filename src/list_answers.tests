// The answers to Return and Renew: which of them stay, and where they're shown.
import test_tabs { BoundingBox, BrowserTab, css }
import server/scenarios { wait }
import ./evidence { brought, record_all }
import ./loan_forms { answers, scan }
import ./loans { Library, lend_all, library, loans_on }
import ./main { play }

const anns_card = "100003"
const ten: [Str] = ["K01", "K02", "K03", "K04", "K05", "K06", "K07", "K08", "K09", "K10"]

// Ann has a Full card, with these books out since 1 March.
fn library_with(books: [Str]) -> Library {
  people = library()
  record_all(people.sam, people.ann, [brought("identity", "The city"), brought("bill", "The city")])
  lend_all(people.sam, anns_card, books)
  people
}

fn labeled(label: Str) -> Text { css("button[aria-label='{label}']") }

fn scroll_to(tab: BrowserTab, target: Str, y: F64) {
  tab.scroll_by(css(".brand"), 0.0, tab.bounding_box(target).y - y)
}

// Unlike `click`, this fails if anything is over the button, or if the page then scrolls.
fn press(tab: BrowserTab, label: Str) {
  box = tab.bounding_box(labeled(label))
  (heading, list) = (tab.bounding_box(css("h1")), tab.bounding_box(css(".loans")))
  tab.point_at(labeled(label), box.width / 2.0, box.height / 2.0)
  tab.pointer_down()
  tab.pointer_up()
  wait(2s)

  // A return can shorten what's above the list, which Chromium makes up for in whole pixels.
  expect tab.bounding_box(css("h1")).y >= heading.y
  expect tab.bounding_box(css(".loans")).y < list.y + 1.0
}

test "ten books are renewed from the top with a click each, and leave one answer"
    with scenarios, test_tabs {
  play(() => {
    sam = library_with(ten).sam
    wait(24h)
    tab = sam.open_tab("/desk/{anns_card}")
    tab.resize(1280, 720)
    top = tab.bounding_box(labeled("Renew K01"))
    for book in ten {
      expect tab.bounding_box(labeled("Renew {book}")) == top
      press(tab, "Renew {book}")
    }

    expect loans_on(sam, anns_card) == ten.map(it => Text("{it} 2027-03-23 1"))
    expect answers(tab) == ["K10 is now due on 23 March 2027."]
  })
}

test "a book that's renewed and then returned is only said to be back" with scenarios, test_tabs {
  play(() => {
    sam = library_with(ten).sam
    wait(24h)
    tab = sam.open_tab("/desk/{anns_card}")
    for label in ["Renew K01", "Return K01"] { tab.click(label) }
    expect answers(tab) == ["K01 is back from ann (card 100003), on time."]
  })
}

// ## Any presses, against a plain model of the answers

type Book = Int where 0 <= it <= 2
type Step = renew(Book) | give_back(Book) | dismiss(Book) | scan(Book) | wait_a_minute
type Steps = List<Step> where 8 <= it.size <= 14

data Said { book: Text, text: Text, is_refusal: Bool, is_latest: Bool = true }

// `renewable` has the books that haven't been renewed or returned today.
data Model { said: List<Said> = [], renewable: List<Text> }

fn Model.answer(edit self, book: Str, text: Str, is_refusal: Bool = false) {
  @said.retain(it => it.is_refusal and it.book != book)
  for edit it in @said { it.is_latest = false }
  @said.push(Said { book, text: "{book} {text}", is_refusal })
  @renewable.retain(it => it != book)
}

// Returns false if there's no such button.
fn press_midway(tab: BrowserTab, label: Str) -> Bool {
  if tab.count(labeled(label)) == 0 { return false }
  scroll_to(tab, labeled(label), 320.0)
  of_scans = tab.count(css(".below-form p"))
  press(tab, label)
  expect tab.count(css(".below-form p")) == of_scans
  true
}

fn Model.take_step(edit self, tab: BrowserTab, step: Step) {
  match step {
    :renew(at) => if press_midway(tab, "Renew {ten[at]}") {
      if @renewable.has(ten[at]) { return @answer(ten[at], "is now due on 23 March 2027.") }
      @answer(ten[at], not_later, is_refusal: true)
    }
    :give_back(at) => if press_midway(tab, "Return {ten[at]}") {
      @answer(ten[at], "is back from ann (card 100003), on time.")
    }
    :dismiss(at) => if @said.any(it => it.book == ten[at] and it.is_refusal) {
      tab.click(css(".below-list [aria-label='Dismiss {ten[at]}']"))
      @said.retain(it => it.book != ten[at])
    }
    :scan(at) => {
      scan(tab, ten[at])
      @said.retain(it => it.is_refusal and it.book != ten[at])
      for edit it in @said { it.is_latest = false }
    }
    :wait_a_minute => {
      wait(61s)
      @said.retain(it => it.is_refusal)
    }
  }
}

const not_later = "wasn't renewed. Renewing it today wouldn't make it due any later."

test "after any presses, the latest answer and the refusals are left, and only it covers a book" (
  is_phone: Bool,
  steps: Steps,
) with scenarios, test_tabs {
  set_time_limit(2m)
  play(() => {
    sam = library_with(ten[..2]).sam
    wait(24h)
    lend_all(sam, anns_card, ten[2..])
    tab = sam.open_tab("/desk/{anns_card}")
    if is_phone { tab.resize(360, 640) }
    var model = Model { renewable: ["K01", "K02"] }
    for step in steps {
      model.take_step(tab, step)
      expect tab.texts(css(".below-list p")).sorted() == model.said.map(it => copy it.text).sorted()
      list = tab.bounding_box(css(".loans"))
      for earlier in model.said.filter(it => not it.is_latest) {
        expect tab.bounding_box(css(".below-list p", text: earlier.text)).y >= list.y + list.height
      }
    }
  })
}
