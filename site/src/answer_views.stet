// Draws the answers that answers.stet has kept.
import ./answers { Place }
import ./loan_queue
import ./loan_requests { Clash }
import ./screens { Screen }

pub view Answers(screen: Screen, below: Place, on.press: Clash) {
  <div
    class="answers below-{below.name}"
    role="log"
    // The second half of a double click on a button would take the focus from the next scan.
    // Below the list, giving it back would scroll the page.
    on.dblclick={if below is :form { Window.focus("barcode") }}
  >
    for answer in answers.kept if (answer.screen, answer.below) == (screen, below) {
      <div
        class="alert"
        class.pinned={answer.id == answers.pinned}
        class.success={not answer.news.is_failure()}
        class.danger={answer.news.is_failure()}
      >
        <p>{answer.news.text(answer.book)}</p>
        if answer.news.offer() is some(clash) and screen is :card(number) {
          <button
            type="button"
            class="small"
            aria-label="Lend it here instead: {answer.book}"
            aria-busy={loan_queue.is_waiting(:lend_instead(number, clash))}
            on.click={on.press(clash)}
          >
            "Lend it here instead"
          </button>
        }
        if answer.news.is_refusal() {
          <button
            type="button"
            class="ghost small"
            aria-label="Dismiss {answer.book}"
            on.click={answers.dismiss(answer.id)}
          >
            "Dismiss"
          </button>
        }
      </div>
    }
  </div>
}
