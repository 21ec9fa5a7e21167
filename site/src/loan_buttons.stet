// The buttons for books. A double press must count once, which takes three guards, since each
// catches one that the others miss:
// 1. `press_once` drops a press while the same one is still waiting, however slow the line is.
// 2. A row's button rests for half a second, since on a fast line a second press of Enter comes
//    after the first has been answered.
// 3. A row's button ignores a double click's second half, since a slow one comes after that rest.
// src/scan_order.tests fails without the first or the second, and test/real_browser.py without the
// third.
import ../../src/cards { ShownLoan }
import ./answers
import ./loan_queue
import ./loan_requests { Clash, Request }
import ./screens { Screen }

fn press_once(screen: Screen, request: Request) {
  if not loan_queue.is_waiting(request) { loan_queue.add(screen, request) }
}

// If the loan can't be renewed today, pressing this says why.
pub view RenewButton(screen: Screen, number: Text, loan: ShownLoan) {
  if loan.renewals_left == 0 { return }
  <RowButton label="Renew" barcode={loan.barcode} screen={screen} request={:renew(number, loan)}/>
}

pub view ReturnButton(number: Text, loan: ShownLoan) {
  <RowButton
    label="Return"
    barcode={loan.barcode}
    screen={:card(number)}
    request={:return_shown(number, loan)}
  />
}

view RowButton(label: Str, barcode: Str, screen: Screen, request: Request) {
  action press_and_rest() {
    skip if running

    answers.leave_room_for_list()
    press_once(screen, request)
    await sleep(500ms)
  }

  <button
    class="small"
    aria-label="{label} {barcode}"
    aria-busy={loan_queue.is_waiting(request)}
    on.click={if event.click_count <= 1 { press_and_rest() }}
  >
    {label}
  </button>
}

// A press counts as a scan. It has only the first guard, since the button goes once a press has
// worked, and one that was refused does no harm twice.
pub view LendInsteadButton(number: Text, clash: Clash, on.press) {
  live request = Request.lend_instead(number, clash)

  <button
    type="button"
    class="small"
    aria-label="Lend it here instead: {@request.book()}"
    aria-busy={loan_queue.is_waiting(@request)}
    on.click={
      answers.clear_for_scan()
      on.press()
      press_once(:card(number), @request)
    }
  >
    "Lend it here instead"
  </button>
}
