// What became of the latest scans. A scanner doesn't wait for an answer, and its clerk may not look
// up between books, so a refusal isn't cleared by the next book.
import calls { CallError }
import ../../share/barcodes

data Answer { key id: Int, book: Text, text: Text, is_refusal: Bool }

// `done` is what a scan does to a book, such as "lent".
pub helper scan_log(done: Str) {
  var kept: List<Answer> = []
  var count = 0
  pub live answers = @kept

  // The desk's computer is shared, and an answer can say who had a book.
  task forget {
    restart on @count

    await sleep(1m)
    @kept.retain(it => it.is_refusal)
  }

  pub fn begin(scanned: Str) {
    @kept.retain(it => it.is_refusal and it.book != name_for(scanned))
  }

  pub fn tell(scanned: Str, news: Str) { add(scanned, news, false) }

  pub fn refuse(scanned: Str, error: CallError) {
    outcome = if error.kind is :uncertain { "may not have been" } else { "wasn't" }
    add(scanned, "{outcome} {done}. {error.message}", true)
  }

  pub fn dismiss(id: Int) { @kept.retain(it => it.id != id) }

  fn add(scanned: Str, news: Str, is_refusal: Bool) {
    book = name_for(scanned)
    @count += 1
    @kept.push(Answer { id: @count, book, text: "{book} {news}", is_refusal })
  }
}

fn name_for(scanned: Str) -> Text { barcodes.read(scanned) else "“{scanned}”" }

pub view ScanAnswers(log: scan_log) {
  <div class="answers" role="log">
    for answer in log.answers {
      <div class="alert" class.success={not answer.is_refusal} class.danger={answer.is_refusal}>
        <p>{answer.text}</p>
        if answer.is_refusal {
          <button
            type="button"
            class="ghost small"
            aria-label="Dismiss {answer.book}"
            on.click={log.dismiss(answer.id)}
          >
            "Dismiss"
          </button>
        }
      </div>
    }
  </div>
}
