// What became of the latest scans, and of the presses of the buttons for books. An answer can say
// who has a book, so it's only ever shown on its own screen. A scanner doesn't wait for one, and
// its clerk may not look up between books, so a refusal isn't cleared by the next book.
import calls { CallError }
import router
import widgets/toasts
import ../../share/barcodes
import ../../share/loan_codes
import ../../src/loans { Title }
import ./loan_queue { Request }

pub type Screen = desk | card(number: Text) | my_card | other

// This changes as soon as a link is followed, while the last screen may still be in sight.
pub live opened: Screen = match router.segments() {
  [] => :my_card
  ["desk"] => :desk
  ["desk", number] => :card(number)
  else => :other
}

// A scan that was refused, for that `reason`, since its book is out on another card.
pub data Offer { scanned: Text, title: Title, loan_id: Text, reason: Text }

// The answers to a list's buttons go below it, where they don't move its rows under the pointer.
pub type Place = form | list

table place_for(request: Request) -> Place {
  :lend(..) or :lend_instead(..) or :return_scanned(_) => :form
  :return_shown(..) or :renew(..)                      => :list
}

data Answer {
  key id: Int,
  screen: Screen,
  below: Place,
  book: Text,
  text: Text,
  is_refusal: Bool,
  offer: Offer?,
}

var kept: List<Answer> = []
var count = 0

// The desk's computer is shared.
task forget {
  restart on @count

  await sleep(1m)
  clear_news()
}

task leave_screen {
  restart on @opened

  @kept.clear()
}

task end_session {
  run while Server.session_ended

  @kept.clear()
  give_notice.stop()
}

pub fn begin(scanned: Str) {
  @kept.retain(it => it.is_refusal and it.book != name_for(scanned))
}

pub fn clear_news() { @kept.retain(it => it.is_refusal) }

pub fn tell(screen: Screen, request: Request, news: Str) {
  if screen == @opened and not Server.session_ended { add(request, news, false, none) }
}

pub fn refuse(screen: Screen, request: Request, error: CallError) {
  is_in_doubt = error.kind is :uncertain
  if screen != @opened {
    return give_notice(failure_of(request, if is_in_doubt { "may have failed" } else { "failed" }))
  }

  outcome = if is_in_doubt { "may not have been" } else { "wasn't" }
  match request {
    :lend(_, scanned, title) => {
      offer = loan_codes.loan_id_in(error.code)
        .map(loan_id => Offer { scanned, title, loan_id, reason: error.message })
      add(request, "{outcome} lent. {error.message}", true, offer)
    }
    // Once that loan has ended, nothing may show whose it was.
    :lend_instead(..) if error.kind is :not_found =>
      add(request, "{outcome} lent. {error.message}", true, none)
    :lend_instead(_, offer) =>
      add(request, "{outcome} lent. {offer.reason} {error.message}", true, offer)
    :return_scanned(_) | :return_shown(..) =>
      add(request, "{outcome} returned. {error.message}", true, none)
    :renew(..) => add(request, "{outcome} renewed. {error.message}", true, none)
  }
}

table failure_of(request: Request, failed: Str) -> Text {
  :lend(number, _, _)      | _ => "A scan {failed} on card {number}."
  :lend_instead(number, _) | _ => "A loan {failed} on card {number}."
  :return_scanned(_)       | _ => "A scan {failed} on Desk."
  :return_shown(number, _) | _ => "A return {failed} on card {number}."
  :renew(number, _)        | _ => "A renewal {failed} on card {number}."
}

// Unlike a plain toast, this goes when its action is stopped.
action give_notice(text: Text) {
  overlap if running

  await until not Server.session_ended
  _ = await toasts.show_with_button(text, "OK", kind: :error, duration: 0s)
}

// An answer takes the place of its book's refusal, so that no other book's button moves there.
fn add(request: Request, news: Str, is_refusal: Bool, offer: Offer?) {
  (book, below) = (name_for(request.scanned()), place_for(request))
  @count += 1
  answer = Answer {
    id: @count,
    screen: @opened,
    below,
    book,
    text: "{book} {news}",
    is_refusal,
    offer,
  }

  if @kept.find_where(it => it.is_refusal and (it.book, it.below) == (book, below)) is some(at) {
    @kept[at] = answer
  } else {
    @kept.push(answer)
  }
}

fn name_for(scanned: Str) -> Text { barcodes.read(scanned) else "“{scanned}”" }

pub view Answers(screen: Screen, below: Place, on.press: Offer) {
  // The second half of a double click on a button would take the focus from the next scan.
  <div class="answers below-{below.name}" role="log" on.dblclick={Window.focus("barcode")}>
    for answer in @kept if (answer.screen, answer.below) == (screen, below) {
      <div class="alert" class.success={not answer.is_refusal} class.danger={answer.is_refusal}>
        <p>{answer.text}</p>
        if answer.offer is some(offer) and screen is :card(number) {
          <button
            type="button"
            class="small"
            aria-label="Lend it here instead: {answer.book}"
            aria-busy={loan_queue.is_waiting(:lend_instead(number, offer))}
            on.click={on.press(offer)}
          >
            "Lend it here instead"
          </button>
        }
        if answer.is_refusal {
          <button
            type="button"
            class="ghost small"
            aria-label="Dismiss {answer.book}"
            on.click={@kept.retain(it => it.id != answer.id)}
          >
            "Dismiss"
          </button>
        }
      </div>
    }
  </div>
}
