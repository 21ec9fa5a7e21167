// Draws the answers about books.
import ./answer_rules { Answer }
import ./answers
import ./barcode_field
import ./loan_buttons { LendInsteadButton }
import ./screens { Screen }

pub view AnswersBelowForm(screen: Screen, on.lend_instead) {
  <div
    class="answers below-form"
    role="log"
    // The second half of a double click on a button would take the focus from the next scan.
    on.dblclick={barcode_field.focus()}
  >
    for answer in answers.below_form(screen) {
      <AnswerBox answer={answer}>
        if answer.news.offer() is some(clash) and screen is :card(number) {
          <LendInsteadButton number={number} clash={clash} on.press={on.lend_instead()}/>
        }
      </AnswerBox>
    }
  </div>
}

// A double click here leaves the focus alone, since giving it back would scroll the page.
pub view AnswersBelowList(screen: Screen) {
  <div class="answers below-list" role="log">
    for answer in answers.below_list(screen) {
      <AnswerBox answer={answer} is_pinned={answer.id == answers.pinned_id}/>
    }
  </div>
}

view AnswerBox(answer: Answer, is_pinned: Bool = false, children: view()) {
  <div
    class="alert"
    class.pinned={is_pinned}
    class.success={not answer.news.is_failure()}
    class.danger={answer.news.is_failure()}
  >
    <p>{answer.news.text(answer.book)}</p>
    children()
    if answer.news.is_refusal() {
      <button
        type="button"
        class="ghost small"
        aria-label="Dismiss {answer.book}"
        on.click={answers.dismiss(answer.id)}
      >
        "Dismiss"
      </button>
    }
  </div>
}
