// What the rules on batches and on jobs both ask of the three bins that they draw on. The mutations
// don't call these, so that a slip in one of them is caught here.
import time
import server/saved_state { Tx }
import ../share/fit { Part }
import ../share/history { Event }
import ./bin_rules
import ./rows { Draw, SavedBin }
import ./state { State }

// Whether the draw is from the model's bin of that part, at the size and the date that it has now.
pub fn is_from(db: State, model_id: Int, part: Part, draw: Draw) -> Bool {
  db.bins.get(draw.bin) is some(bin)
    and bin.model_id == model_id
    and bin.part == part
    and bin.size == draw.size
    and draw.since == bin.since
}

// How much a change has added to a bin.
pub fn count_change(before: State, after: State, bin: Int) -> Int? {
  Int((try after.bins.get(bin)).count) - (try before.bins.get(bin)).count
}

// The date of a bin's oldest pieces, once it has these back. Someone's correction outranks theirs.
pub fn date_with(bin: SavedBin, tx: Tx, draw: Draw, is_corrected: Bool) -> time.Date {
  theirs = draw.since else return bin.since
  if is_corrected or theirs > bin_rules.latest_date(tx) { return bin.since }
  if bin.count == 0 { theirs } else { min(theirs, bin.since) }
}

// The numbers of a batch's or a job's bins.
type Bins = (Int, Int, Int)

// Whether only these bins' counts change, and perhaps their dates. Each new line has to be of this
// event, and say how much its bin's count changed.
pub fn touches_only(
  before: State,
  after: State,
  bins: Bins,
  event: Event,
  may_redate: Bool,
) -> Bool {
  changes_only(before, after, bins, may_redate) and writes_only(before, after, bins, event)
}

fn changes_only(before: State, after: State, bins: Bins, may_redate: Bool) -> Bool {
  after.bins.all_changes(before.bins, (number, old_bin, new_bin) => {
    (some(was), some(bin)) = (old_bin, new_bin) else return false
    since = if may_redate { bin.since } else { was.since }
    is_among(bins, number) and bin == SavedBin { ..was, count: bin.count, since }
  })
}

fn writes_only(before: State, after: State, bins: Bins, event: Event) -> Bool {
  after.history.all_changes(before.history, (_, _, line) => {
    line is some(entry)
      and entry.event == event
      and is_among(bins, entry.bin)
      and count_change(before, after, entry.bin) == entry.change
  })
}

fn is_among(bins: Bins, bin: Int) -> Bool { bin == bins.0 or bin == bins.1 or bin == bins.2 }
