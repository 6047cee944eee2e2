// The rows that the server saves.
import time
import server/store
import ../share/fit { Bin, Part, PartSize, Quantity, Recipe }
import ../share/history { Event, ScreenId }
import ../share/late_saves { Terms }
import ../share/pieces { Pieces }

// A form shows the message that follows each `where`.
pub type UserName = Text
  where not it.is_blank() and it.char_count() <= 100, "Enter a name of up to 100 characters."

pub type ModelName = Text
  where not it.is_blank() and it.char_count() <= 60, "Enter a name of up to 60 characters."

pub type Place = Text where it.char_count() <= 40, "Keep the place to 40 characters."
pub type Note = Text where it.char_count() <= 200, "Keep the note to 200 characters."

pub type GoodBearings = Int
  where 0 <= it <= 10_000_000, "Enter a whole number from 0 to 10,000,000."

// A kind of bearing, such as a 6204. Rings and balls only combine within one model.
pub data Model {
  name: ModelName,
  recipe: Recipe,
  is_archived: Bool = false,
  revision: Int = 0,  // goes up with each change of the recipe
}

pub fn Model.terms(self) -> Terms { Terms { recipe: @recipe, revision: @revision } }

// Who did something, and when.
pub data Stamp { user_id: Text, at: Moment }

pub data SavedBin {
  model_id: Int,
  part: Part,
  size: PartSize,
  count: Size,
  since: time.Date,
  place: Place,
  recounted_after: Int = 0,    // the newest batch's number, when this was last recounted
  redated_after: Int = 0,      // likewise, when its date was last corrected
  redated_after_job: Int = 0,  // and the newest job's number at that time
}

pub fn SavedBin.shown(self, number: Int) -> Bin {
  Bin { number, part: @part, size: @size, count: @count, since: @since, place: @place }
}

pub data BinIndexes { model: store.Index<Int> }

pub BinIndexes is store.Indexes<Int, SavedBin> {
  fn add_keys(edit self, _number: Int, bin: SavedBin) { @model.add(bin.model_id) }
}

// One line of a bin's history. `change` is what it added to the count, and may be negative. A
// top-up, a recount or a new size has the `screen` that saved it.
pub data Entry { bin: Int, event: Event, change: Int, stamp: Stamp, screen: ScreenId? = none }

// A bin that a job or a batch drew on, with its size and its date at the time. The first release
// kept no date.
pub data Draw { bin: Int, size: PartSize, since: time.Date? = none }

// A batch keeps the sizes and the recipe that it was made to, since those can be changed later. A
// job's batch has the dates from when the job was taken, and may be scrap alone.
pub data Batch {
  model_id: Int,
  outer: Draw,
  inner: Draw,
  ball: Draw,
  recipe: Recipe,
  bearings: GoodBearings,
  note: Note,
  recorded: Stamp,
  undone: Stamp? = none,
  job: Int? = none,
  scrap: Pieces = Pieces {},
}
  where bearings == 0 or recipe.accepts(fit.looseness(outer.size, inner.size, ball.size)),
    outer.bin != inner.bin and outer.bin != ball.bin and inner.bin != ball.bin

// All that it used, in good bearings or as scrap.
pub fn Batch.used(self) -> Pieces { pieces.in_bearings(@bearings, @recipe.balls).plus(@scrap) }

pub data BatchIndexes { model: store.Index<Int>, bin: store.Index<Int> }

pub BatchIndexes is store.Indexes<Int, Batch> {
  fn add_keys(edit self, _number: Int, batch: Batch) {
    @model.add(batch.model_id)
    @bin.add(batch.outer.bin)
    @bin.add(batch.inner.bin)
    @bin.add(batch.ball.bin)
  }
}

// How a job ended. Its batch has the good bearings and the scrap, and there's none if it had
// neither.
pub data Finish { stamp: Stamp, batch: Int?, note: Note }

// Work that a member has taken to the bench, with the sizes and the recipe as they were then.
pub data Job {
  model_id: Int,
  outer: Draw,
  inner: Draw,
  ball: Draw,
  recipe: Recipe,
  bearings: Quantity,
  taken: Stamp,
  finished: Finish? = none,
}
  where recipe.accepts(fit.looseness(outer.size, inner.size, ball.size)),
    outer.bin != inner.bin and outer.bin != ball.bin and inner.bin != ball.bin

pub fn Job.balls(self) -> Int { @bearings * @recipe.balls }

// `open_model` and `open_bin` have only the jobs that aren't finished.
pub data JobIndexes {
  bin: store.Index<Int>,
  open_model: store.Index<Int>,
  open_bin: store.Index<Int>,
}

pub JobIndexes is store.Indexes<Int, Job> {
  fn add_keys(edit self, _number: Int, job: Job) {
    @bin.add(job.outer.bin)
    @bin.add(job.inner.bin)
    @bin.add(job.ball.bin)
    if job.finished is not none { return }
    @open_model.add(job.model_id)
    @open_bin.add(job.outer.bin)
    @open_bin.add(job.inner.bin)
    @open_bin.add(job.ball.bin)
  }
}
