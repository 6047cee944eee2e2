// What State.rules asks of a change to a bin or to its history. The mutations don't call these, so
// that a slip in one of them is caught here.
import time
import server/saved_state { Tx }
import ../share/history { Event }
import ./rows { SavedBin, Stamp }
import ./state { State }

// A bin is never removed either.
pub fn have_a_model_and_keep_their_part(before: State, after: State) -> Bool {
  after.bins.all_changes(before.bins, (_, old_bin, new_bin) => {
    bin = new_bin else return false
    was = old_bin else return after.models.has(bin.model_id)
    bin.part == was.part and (bin.model_id == was.model_id or after.models.has(bin.model_id))
  })
}

// No time zone is more than 14 hours ahead of UTC.
pub fn latest_date(tx: Tx) -> time.Date { time.date(tx.now + 14h) }

pub fn are_not_from_the_future(before: State, after: State, tx: Tx) -> Bool {
  latest = latest_date(tx)
  after.bins.all_new_values(before.bins, bin => bin.since, since => since <= latest)
}

// A bin's screen finds its history by the key, and its count is added up by the line's own `bin`.
pub fn history_only_grows(before: State, after: State, tx: Tx) -> Bool {
  after.history.all_changes(before.history, (key, old_entry, new_entry) => {
    old_entry is none
      and new_entry is some(entry)
      and entry.bin == key.0
      and entry.stamp == Stamp { user_id: tx.user_id, at: tx.now }
  })
}

// Whether each new line did what it says. Those that name a batch or a job are in batch_rules.stet
// and job_rules.stet.
pub fn lines_are_true(before: State, after: State) -> Bool {
  after.history.all_changes(before.history, (_, _, line) => {
    entry = line else return true
    bin = after.bins.get(entry.bin) else return false
    match entry.event {
      :counted => entry.change > 0
      :recounted => bin.recounted_after == after.batches.size()
      :remeasured(old_size) =>
        entry.change == 0 and before.bins.get(entry.bin)?.size == old_size and bin.size != old_size
      :redated(old_since, new_since) => entry.change == 0
        and before.bins.get(entry.bin)?.since == old_since
        and bin.since == new_since
        and new_since != old_since
        and bin.redated_after == after.batches.size()
        and bin.redated_after_job == after.jobs.size()
      :moved(old_model, new_model) => entry.change == 0
        and before.bins.get(entry.bin)?.model_id == old_model
        and bin.model_id == new_model
        and new_model != old_model
      :used(_) | :undone(_) | :taken(_) | :returned(_) => true
    }
  })
}

// This and the next keep honest the facts that decide what a finish or an undo gives back.
pub fn are_marked_only_by_recounts(before: State, after: State) -> Bool {
  after.bins.all_changes(before.bins, (number, old_bin, new_bin) => {
    bin = new_bin else return true
    bin.recounted_after == (old_bin?.recounted_after else 0)
      or has_new_line(before, after, number, :recounted)
  })
}

pub fn are_marked_only_by_new_dates(before: State, after: State) -> Bool {
  after.bins.all_changes(before.bins, (number, old_bin, new_bin) => {
    bin = new_bin else return true
    was = old_bin else return bin.redated_after == 0 and bin.redated_after_job == 0
    (bin.redated_after == was.redated_after and bin.redated_after_job == was.redated_after_job)
      or has_new_line(before, after, number, :redated(was.since, bin.since))
  })
}

pub fn are_resized_only_with_a_line(before: State, after: State) -> Bool {
  after.bins.all_changes(before.bins, (number, old_bin, new_bin) => {
    (some(was), some(bin)) = (old_bin, new_bin) else return true
    bin.size == was.size or has_new_line(before, after, number, :remeasured(was.size))
  })
}

// A bin's date decides its place in the plan. A top-up only makes it later if the bin was empty,
// and draw_rules.stet says which date is left by pieces that come back.
pub fn are_redated_only_with_a_line(before: State, after: State) -> Bool {
  after.bins.all_changes(before.bins, (number, old_bin, new_bin) => {
    (some(was), some(bin)) = (old_bin, new_bin) else return true
    bin.since == was.since
      or has_new_line(before, after, number, :redated(was.since, bin.since))
      or has_new_return(before, after, number)
      or (has_new_line(before, after, number, :counted)
        and (was.count == 0 or bin.since < was.since))
  })
}

pub fn are_moved_only_with_a_line(before: State, after: State) -> Bool {
  after.bins.all_changes(before.bins, (number, old_bin, new_bin) => {
    (some(was), some(bin)) = (old_bin, new_bin) else return true
    bin.model_id == was.model_id
      or has_new_line(before, after, number, :moved(was.model_id, bin.model_id))
  })
}

// A job or a batch can't share a change with a move, since their own rules allow no such line.
pub fn moves_touch_nothing_else(before: State, after: State) -> Bool {
  after.bins.all_changes(before.bins, (number, old_bin, new_bin) => {
    (some(was), some(bin)) = (old_bin, new_bin) else return true
    bin.model_id == was.model_id
      or (changes_only_its_model(before, after, number)
        and after.history.total_change(before.history, _ => 1) == 1)
  })
}

fn changes_only_its_model(before: State, after: State, moved: Int) -> Bool {
  after.bins.all_changes(before.bins, (number, old_bin, new_bin) => {
    (some(was), some(bin)) = (old_bin, new_bin) else return false
    number == moved and bin == SavedBin { ..was, model_id: bin.model_id }
  })
}

fn has_new_line(before: State, after: State, bin: Int, event: Event) -> Bool {
  after.history.total_change(
    before.history,
    entry => Int(entry.bin == bin and entry.event == event),
  ) > 0
}

fn has_new_return(before: State, after: State, bin: Int) -> Bool {
  after.history.total_change(
    before.history,
    entry => Int(entry.bin == bin and entry.event is :undone(_) | :returned(_)),
  ) > 0
}
