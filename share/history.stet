// What a line of a bin's history can say. Both types are saved, in src/rows.stet's Entry.
import time
import ./fit { PartSize }

// What happened to a bin.
pub type Event =
  | counted
  | recounted
  | remeasured(old_size: PartSize)
  | used(batch: Int)
  | undone(batch: Int)
  | redated(old_since: time.Date, new_since: time.Date)
  | taken(job: Int)
  | returned(job: Int)
  | moved(old_model: Int, new_model: Int)

// A bin's screen draws one of these at random each time that it's opened.
pub type ScreenId = Int
