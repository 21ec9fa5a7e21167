// Tells of a request that failed after its screen was left. A notice shows on whichever screen is
// open, so it names neither the book nor its borrower.
import calls { CallError }
import widgets/toasts
import ./loan_requests { Request }

pub fn show_failure(request: Request, error: CallError) {
  show(words_for(request, if error.kind is :uncertain { "may have failed" } else { "failed" }))
}

table words_for(request: Request, failed: Str) -> Text {
  :lend(number, _, _)      | _ => "A scan {failed} on card {number}."
  :lend_instead(number, _) | _ => "A loan {failed} on card {number}."
  :return_scanned(_)       | _ => "A scan {failed} on Desk."
  :return_shown(number, _) | _ => "A return {failed} on card {number}."
  :renew(number, _)        | _ => "A renewal {failed} on card {number}."
}

// Unlike a plain toast, this goes when its action is stopped.
action show(text: Text) {
  overlap if running

  await until not Server.session_ended
  _ = await toasts.show_with_button(text, "OK", kind: :error, duration: 0s)
}

task end_session {
  run while Server.session_ended

  show.stop()
}
