// What became of the latest scans. A scanner doesn't wait for an answer, and its clerk may not look
// up between books, so a refusal isn't cleared by the next book.
import calls { CallError }
import router
import ../../share/barcodes
import ../../src/loans { Title }
import ./loan_queue

pub type Screen = desk | card(number: Text) | my_card | other

// This changes as soon as a link is followed, while the last screen may still be in sight.
pub live opened: Screen = match router.segments() {
  [] => :my_card
  ["desk"] => :desk
  ["desk", number] => :card(number)
  else => :other
}

// A scan that was refused, for that `reason`, since its book is out on another card.
pub data Offer { scanned: Text, title: Title, loan_id: Text, reason: Text }

data Answer { key id: Int, screen: Screen, book: Text, text: Text, is_refusal: Bool, offer: Offer? }

var kept: List<Answer> = []
var count = 0

// The desk's computer is shared, and an answer can say who had a book.
task forget {
  restart on @count

  await sleep(1m)
  clear_news()
}

task leave_screen {
  restart on @opened

  @kept.clear()
}

pub fn begin(scanned: Str) {
  @kept.retain(it => it.is_refusal and it.book != name_for(scanned))
}

pub fn clear_news() { @kept.retain(it => it.is_refusal) }

pub fn tell(screen: Screen, scanned: Str, news: Str) {
  if screen == @opened { add(scanned, news, false, none) }
}

// `done` is what was asked for, such as "lent".
pub fn refuse(screen: Screen, scanned: Str, done: Str, error: CallError, offer: Offer? = none) {
  if screen != @opened { fail error }
  outcome = if error.kind is :uncertain { "may not have been" } else { "wasn't" }
  add(scanned, "{outcome} {done}. {error.message}", true, offer)
}

// An answer takes the place of its book's refusal, so that no other book's button moves there.
fn add(scanned: Str, news: Str, is_refusal: Bool, offer: Offer?) {
  book = name_for(scanned)
  @count += 1
  answer = Answer { id: @count, screen: @opened, book, text: "{book} {news}", is_refusal, offer }
  if @kept.find_where(it => it.is_refusal and it.book == book) is some(at) {
    @kept[at] = answer
  } else {
    @kept.push(answer)
  }
}

fn name_for(scanned: Str) -> Text { barcodes.read(scanned) else "“{scanned}”" }

pub view ScanAnswers(screen: Screen, on.press: Offer) {
  // The second half of a double click on a button would take the focus from the next scan.
  <div class="answers" role="log" on.dblclick={Window.focus("barcode")}>
    for answer in @kept if answer.screen == screen {
      <div class="alert" class.success={not answer.is_refusal} class.danger={answer.is_refusal}>
        <p>{answer.text}</p>
        if answer.offer is some(offer) and screen is :card(number) {
          <button
            type="button"
            class="small"
            aria-label="Lend it here instead: {answer.book}"
            aria-busy={loan_queue.is_waiting(:lend_instead(number, offer))}
            on.click={on.press(offer)}
          >
            "Lend it here instead"
          </button>
        }
        if answer.is_refusal {
          <button
            type="button"
            class="ghost small"
            aria-label="Dismiss {answer.book}"
            on.click={@kept.retain(it => it.id != answer.id)}
          >
            "Dismiss"
          </button>
        }
      </div>
    }
  </div>
}
