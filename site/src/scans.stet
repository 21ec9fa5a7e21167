// What became of the latest scans, and of the presses of the buttons for books. An answer can say
// who has a book, so it's only ever shown on its own screen. A scanner doesn't wait for one, and
// its clerk may not look up between books, so a refusal isn't cleared by the next book.
import calls { CallError }
import router
import widgets/toasts
import ../../share/barcodes
import ../../share/dates
import ../../share/loan_codes { NamedLoan }
import ../../src/loans { Fate, Followed, Title }
import ./loan_queue { Request }

pub type Screen = desk | card(number: Text) | my_card | other

// This changes as soon as a link is followed, while the last screen may still be in sight.
pub live opened: Screen = match router.segments() {
  [] => :my_card
  ["desk"] => :desk
  ["desk", number] => :card(number)
  else => :other
}

// A scan that was refused, for that `reason`, since its book is out.
pub data Clash { scanned: Text, title: Title, loan: NamedLoan, reason: Text }

// The answers to a list's buttons go below it, where they don't move its rows under the pointer.
pub type Place = form | list

table place_for(request: Request) -> Place {
  :lend(..) or :lend_instead(..) or :return_scanned(_) => :form
  :return_shown(..) or :renew(..)                      => :list
}

data Answer { key id: Int, screen: Screen, below: Place, book: Text, news: News }

type News = done(Text) | refused(Refusal)

// `outcome` is such as "wasn't lent". `fate` is that of the loan in the `clash`.
data Refusal { outcome: Text, reason: Text, clash: Clash? = none, fate: Fate = :still_out }

fn Answer.is_refusal(self) -> Bool { @news is :refused(_) }

fn Answer.is_bad(self) -> Bool { @news is :refused(it) and it.fate is not :here(_) }

// Once a loan has ended, nothing may show whose it was.
fn Answer.text(self) -> Text {
  match @news {
    :done(news) => "{@book} {news}"
    :refused(it) => match it.fate {
      :still_out => "{@book} {it.outcome}. {it.reason}"
      :ended => "{@book} {it.outcome}. That loan has ended."
      :here(due) => "{@book} is on this card, and due on {dates.written(due)}."
    }
  }
}

fn Answer.offer(self) -> Clash? {
  :refused(it) = @news else return none
  if it.fate is :still_out and it.clash?.loan.may_pass_on == true { it.clash } else { none }
}

var kept: List<Answer> = []
var count = 0

// The id of the latest answer to a list's buttons, which is held in sight until the next scan.
var pinned: Int? = none

// Once a button in this screen's list has been pressed, style.css leaves room at the page's end.
pub var is_list_pressed = false

// The desk's computer is shared.
task forget {
  restart on @count

  await sleep(1m)
  @kept.retain(it => it.is_refusal())
}

task leave_screen {
  restart on @opened

  @kept.clear()
  @is_list_pressed = false
}

task end_session {
  run while Server.session_ended

  @kept.clear()
  give_notice.stop()
}

pub fn begin(scanned: Str) {
  make_way()
  @kept.retain(it => it.book != name_for(scanned))
}

// On a phone, a pinned refusal would hide a scan's answer.
pub fn make_way() {
  @kept.retain(it => it.is_refusal())
  @pinned = none
}

pub fn note_list_press() { @is_list_pressed = true }

pub fn tell(screen: Screen, request: Request, news: Str) {
  if screen == @opened and not Server.session_ended { add(request, :done(news)) }
}

pub fn refuse(screen: Screen, request: Request, error: CallError) {
  is_in_doubt = error.kind is :uncertain
  refusal = refusal_of(request, if is_in_doubt { "may not have been" } else { "wasn't" }, error)
  if screen == @opened {
    add(request, :refused(refusal))
  } else if refusal.fate is not :here(_) {
    give_notice(failure_of(request, if is_in_doubt { "may have failed" } else { "failed" }))
  }
}

fn refusal_of(request: Request, was_not: Str, error: CallError) -> Refusal {
  reason = error.message
  match request {
    :lend(_, scanned, title) => Refusal {
      outcome: "{was_not} lent",
      reason,
      clash: loan_codes.loan_in(error.code).map(loan => Clash { scanned, title, loan, reason }),
    }
    :lend_instead(_, clash) => Refusal {
      outcome: "{was_not} lent",
      reason: "{clash.reason} {reason}",
      clash,
      fate: fate_after_press(clash, error),
    }
    :return_scanned(_) | :return_shown(..) => Refusal { outcome: "{was_not} returned", reason }
    :renew(..) => Refusal { outcome: "{was_not} renewed", reason }
  }
}

fn fate_after_press(clash: Clash, error: CallError) -> Fate {
  if loan_codes.due_here_in(error.code) is some(due) { return :here(due) }
  if error.kind is :not_found { return :ended }

  // The press says nothing of the loan, so what the page has already heard stands.
  for answer in @kept {
    if answer.news is :refused(it) and it.clash == clash { return it.fate }
  }

  :still_out
}

fn learn_fate(clash: Clash, fate: Fate) {
  // A book that has been on this card and gone again can't be called not lent.
  if fate is :ended {
    @kept.retain(
      answer => not (answer.news is :refused(it) and it.clash == clash and it.fate is :here(_))
    )
  }

  for edit answer in @kept {
    if edit answer.news is :refused(it) and it.clash == clash { it.fate = fate }
  }
}

table failure_of(request: Request, failed: Str) -> Text {
  :lend(number, _, _)      | _ => "A scan {failed} on card {number}."
  :lend_instead(number, _) | _ => "A loan {failed} on card {number}."
  :return_scanned(_)       | _ => "A scan {failed} on Desk."
  :return_shown(number, _) | _ => "A return {failed} on card {number}."
  :renew(number, _)        | _ => "A renewal {failed} on card {number}."
}

// Unlike a plain toast, this goes when its action is stopped.
action give_notice(text: Text) {
  overlap if running

  await until not Server.session_ended
  _ = await toasts.show_with_button(text, "OK", kind: :error, duration: 0s)
}

fn add(request: Request, news: News) {
  (book, below) = (name_for(request.scanned()), place_for(request))
  @count += 1
  answer = Answer { id: @count, screen: @opened, below, book, news }
  if below is :list {
    @kept.retain(it => it.below is not :list or (it.is_refusal() and it.book != book))
    @pinned = answer.id
  }

  // A scan's answer takes the place of its book's refusal, so that no other button moves there.
  if @kept.find_where(it => it.is_refusal() and (it.book, it.below) == (book, below)) is some(at) {
    @kept[at] = answer
  } else {
    @kept.push(answer)
  }
}

fn name_for(scanned: Str) -> Text { barcodes.read(scanned) else "“{scanned}”" }

pub view Answers(screen: Screen, below: Place, on.press: Clash) {
  <div
    class="answers below-{below.name}"
    role="log"
    // The second half of a double click on a button would take the focus from the next scan.
    // Below the list, giving it back would scroll the page.
    on.dblclick={if below is :form { Window.focus("barcode") }}
  >
    for answer in @kept if (answer.screen, answer.below) == (screen, below) {
      <div
        class="alert"
        class.pinned={answer.id == @pinned}
        class.success={not answer.is_bad()}
        class.danger={answer.is_bad()}
      >
        <p>{answer.text()}</p>
        if answer.offer() is some(clash) and screen is :card(number) {
          <button
            type="button"
            class="small"
            aria-label="Lend it here instead: {answer.book}"
            aria-busy={loan_queue.is_waiting(:lend_instead(number, clash))}
            on.click={on.press(clash)}
          >
            "Lend it here instead"
          </button>
        }
        if answer.is_refusal() {
          <button
            type="button"
            class="ghost small"
            aria-label="Dismiss {answer.book}"
            on.click={@kept.retain(it => it.id != answer.id)}
          >
            "Dismiss"
          </button>
        }
      </div>
    }
  </div>
}

// Keeps the refusals on that card's screen up to date.
pub view FollowLoans(number: Text) {
  live clashes = @kept.filter_map(answer => match answer.news {
    :refused(it) if answer.screen == :card(number) => it.clash
    else => none
  })

  if not @clashes.is_empty() { <FollowClashes number={number} clashes={@clashes}/> }
}

view FollowClashes(number: Text, clashes: List<Clash>) {
  live fates = Server.loans.fates_of(number, clashes.map(it => Followed {
    barcode: name_for(it.scanned),
    loan_id: it.loan.id,
  }))

  task learn {
    run while @fates is some(latest)

    for at, fate in latest {
      if fate is not :still_out { learn_fate(clashes[at], fate) }
    }
  }
}
