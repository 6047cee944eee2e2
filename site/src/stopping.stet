// Stopping a late save, just once. People count and assemble before they open a form, so a change
// counts from when their screen opened. share/late_saves.stet says which changes those are.
//
// calls.deciding_on won't do for this, since it forgets a change after a sign-in, an outage or ten
// minutes.
import calls { CallError }
import ../../share/late_saves { BinSave, Terms, Visit }
import ../../src/bins { HistoryLine }
import ../../src/plans { PlanSheet }

// `shown` has to differ after each change that should stop a save, and never come back.
pub helper stop_once<T: Owned + Copy + Equal>(shown: T) {
  var acknowledged = shown
  var was_stopped = false

  // The screen's queries run again after a refusal, and only a task is given that later `shown`.
  task catch_up {
    run while @was_stopped

    (@acknowledged, @was_stopped) = (shown, false)
  }

  // Returns what to send with a save, by which the server refuses it for a change that the page
  // hasn't had yet.
  pub fn check() -> T {
    if shown == @acknowledged { return shown }
    @was_stopped = true
    fail late_saves.stop(
      "That wasn't saved, because this has changed since you opened it. Please check it and try again."
    )
  }

  // Pass a save's failure through this, since the server's refusal counts as the one stop too.
  pub fn noted(error: CallError) -> CallError {
    if late_saves.is_stop(error) { @was_stopped = true }
    error
  }
}

// What a bin's screen gives to `stop_once`: the id of the newest line that stops the save, or else
// of the one that the screen opened at. `later` has the lines since then, newest first.
pub fn line_to_know(opened: Visit, later: [HistoryLine], save: BinSave) -> Text {
  newest = later.first_where(line => opened.is_stopped_by(save, line.event, line.screen))
  newest?.id else opened.last_line
}

// What a plan's screen gives to it.
pub fn terms_of(plan: PlanSheet) -> Terms { Terms { recipe: plan.recipe, revision: plan.revision } }
