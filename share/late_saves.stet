// What stops a late save. The page stops it for a change that it has been sent, and the server for
// one that the page hasn't had yet, so both go by this file.
import calls { CallError }
import ./fit { Recipe }
import ./history { Event, ScreenId }

// ## A top-up or a recount

pub type BinSave = top_up | recount

// Pieces are measured against their bin's size. A recount replaces the count, so it also matters if
// pieces have gone in or out, even if the count has come back to what it was.
table stops(event: Event, save: BinSave) -> Bool {
  :remeasured(_)                 | _        => true
  :redated(_, _) or :moved(_, _) | _        => false
  _                              | :recount => true
  _                              | :top_up  => false
}

// What a member knows of a bin: its history as far as `last_line`, and whatever they've saved since
// on this `screen`.
pub data Visit { number: Int, last_line: Text, screen: ScreenId }

// Whether a line of history that's later than `last_line` stops the save.
pub fn Visit.is_stopped_by(self, save: BinSave, event: Event, saved_by: ScreenId?) -> Bool {
  saved_by != @screen and stops(event, save)
}

// ## A job or a direct batch

// The recipe that a member worked to. Its `revision` tells if it has been changed and changed back.
// Any difference stops their save.
pub data Terms { recipe: Recipe, revision: Int }

// ## The refusal

// Seen.check_unchanged gives this code too, when it refuses the terms.
const stop_code = "changed_elsewhere"

pub fn stop(message: Str) -> CallError { calls.invalid(message).with_code(stop_code) }

pub fn is_stop(error: CallError) -> Bool { error.code == stop_code }
