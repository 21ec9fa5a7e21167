// What became of the latest scans. A scanner doesn't wait for an answer, and its clerk may not look
// up between books, so a refusal isn't cleared by the next book.
import calls { CallError }
import ../../share/barcodes
import ../../src/loans { Title }

// A scan that was refused, for that `reason`, since its book is out on another card.
pub data Offer { scanned: Text, title: Title, loan_id: Text, reason: Text }

data Answer {
  key id: Int,
  book: Text,
  text: Text,
  is_refusal: Bool,
  offer: Offer?,
  is_pressed: Bool = false,
}

// `done` is what a scan does to a book, such as "lent".
pub helper scan_log(done: Str) {
  var kept: List<Answer> = []
  var count = 0
  pub live answers = @kept

  // The desk's computer is shared, and an answer can say who had a book.
  task forget {
    restart on @count

    await sleep(1m)
    @kept.retain(it => it.is_refusal)
  }

  pub fn begin(scanned: Str) {
    @kept.retain(it => it.is_refusal and it.book != name_for(scanned))
  }

  // The refusal stays until the press has been answered.
  pub fn begin_press(offer: Offer) {
    @kept.retain(it => it.is_refusal)
    for edit answer in @kept {
      if answer.offer == offer { answer.is_pressed = true }
    }
  }

  pub fn tell(scanned: Str, news: Str) { add(scanned, news, false, none) }

  pub fn refuse(scanned: Str, error: CallError, offer: Offer? = none) {
    outcome = if error.kind is :uncertain { "may not have been" } else { "wasn't" }
    add(scanned, "{outcome} {done}. {error.message}", true, offer)
  }

  pub fn dismiss(id: Int) { @kept.retain(it => it.id != id) }

  // An answer takes the place of its book's refusal, so that no other book's button moves there.
  fn add(scanned: Str, news: Str, is_refusal: Bool, offer: Offer?) {
    book = name_for(scanned)
    @count += 1
    answer = Answer { id: @count, book, text: "{book} {news}", is_refusal, offer }
    if @kept.find_where(it => it.is_refusal and it.book == book) is some(at) {
      @kept[at] = answer
    } else {
      @kept.push(answer)
    }
  }
}

fn name_for(scanned: Str) -> Text { barcodes.read(scanned) else "“{scanned}”" }

pub view ScanAnswers(log: scan_log, on.press: Offer) {
  // The second half of a double click on a button would take the focus from the next scan.
  <div class="answers" role="log" on.dblclick={Window.focus("barcode")}>
    for answer in log.answers {
      <div class="alert" class.success={not answer.is_refusal} class.danger={answer.is_refusal}>
        <p>{answer.text}</p>
        if answer.offer is some(offer) {
          <button
            type="button"
            class="small"
            aria-label="Lend it here instead: {answer.book}"
            aria-busy={answer.is_pressed}
            on.click={
              Window.focus("barcode")
              if not answer.is_pressed { on.press(offer) }
            }
          >
            "Lend it here instead"
          </button>
        }
        if answer.is_refusal {
          <button
            type="button"
            class="ghost small"
            aria-label="Dismiss {answer.book}"
            on.click={log.dismiss(answer.id)}
          >
            "Dismiss"
          </button>
        }
      </div>
    }
  </div>
}
