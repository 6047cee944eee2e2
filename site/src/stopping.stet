// Stopping a late save, just once. People count and assemble before they open a form, so a change
// counts from when their screen opened.
//
// calls.deciding_on won't do for this, since it forgets a change after a sign-in, an outage or ten
// minutes.
import calls { CallError }

// `shown` has to differ after each change that should stop a save, and never come back.
pub helper stop_once<T: Owned + Copy + Equal>(shown: T) {
  var acknowledged = shown
  var was_stopped = false

  // The screen's queries run again after a refusal, and only a task is given that later `shown`.
  task catch_up {
    run while @was_stopped

    (@acknowledged, @was_stopped) = (shown, false)
  }

  // Returns what to send with a save, by which the server refuses it for a change that the page
  // hasn't had yet.
  pub fn check() -> T {
    if shown == @acknowledged { return shown }
    @was_stopped = true
    fail calls.invalid(
      "That wasn't saved, because this has changed since you opened it. Please check it and try again."
    ).with_code("changed_elsewhere")
  }

  // Pass a save's failure through this, since the server's refusal counts as the one stop too.
  pub fn noted(error: CallError) -> CallError {
    if error.code == "changed_elsewhere" { @was_stopped = true }
    error
  }
}
