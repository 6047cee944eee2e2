// Counting rings and balls into bins, and correcting and moving them.
import calls { Edit }
import time
import server/backend { Tx, User }
import ../share/fit { Bin, Part, PartSize, Quantity }
import ../share/history { Event, ScreenId }
import ../share/late_saves { BinSave, Visit }
import ./access
import ./account
import ./bench
import ./overview { good_for_model, scrapped_for_model }
import ./rows { SavedBin }
import ./state { State }
import ./stock

pub type Place = rows.Place
pub type Recount = Int where 0 <= it <= 10_000_000, "Enter a whole number from 0 to 10,000,000."

pub data NewBin { part: Part, size: PartSize, count: Quantity, since: time.Date, place: Place = "" }

// What can be corrected about a bin, apart from its count.
pub data Details { size: PartSize, since: time.Date, place: Place }

pub data HistoryLine {
  key id: Text,
  at: Moment,
  who: Text,
  event: Event,
  remark: Text,
  change: Int,
  held: Int,  // the count after the change
  screen: ScreenId?,
}

pub data BinSheet {
  model_id: Int,
  model_name: Text,
  bin: Bin,
  at_bench: Int,
  details: Details,
  history: List<HistoryLine>,  // newest first, and never empty
}

export query list(_: User, db: State, model_id: Int) -> List<Bin> { access.bins_of(db, model_id) }

export query sheet(_: User, db: State, number: Int) -> BinSheet {
  saved = access.bin(db, number)
  BinSheet {
    model_id: saved.model_id,
    model_name: access.model(db, saved.model_id).name,
    bin: saved.shown(number),
    at_bench: bench.pieces_from(db, number),
    details: details_of(saved),
    history: history_of(db, number),
  }
}

fn details_of(bin: SavedBin) -> Details {
  Details { size: bin.size, since: bin.since, place: bin.place }
}

fn history_of(db: State, number: Int) -> List<HistoryLine> {
  var lines = List<HistoryLine>(), held = 0
  for row in db.history.all().under(number) {
    rows.Entry { event, change, stamp, screen, .. } = row.value()
    held += change
    who = account.name_of(db, stamp.user_id)
    remark = remark_on(db, event)
    lines.push(HistoryLine {
      id: row.key().1,
      at: stamp.at,
      who,
      event,
      remark,
      change,
      held,
      screen,
    })
  }

  lines.reversed()
}

// A job's batch has no line until it's undone, so that one names the job. And a job with no batch
// has nowhere else to show its note. A move's models go by their present names.
fn remark_on(db: State, event: Event) -> Text {
  match event {
    :undone(batch) if db.batches.get(batch)?.job is some(job) => "From job {job}"
    :returned(job) if db.jobs.get(job)?.finished is some(finish) and finish.batch is none =>
      finish.note
    :moved(old_model, new_model) =>
      "From {access.model(db, old_model).name} to {access.model(db, new_model).name}"
    else => ""
  }
}

// Returns the new bin, whose label the member then writes on it.
export mutation add(_: User, edit db: State, edit tx: Tx, model_id: Int, new: NewBin) -> Bin {
  claim if succeeds {
    access.is_as_saved(db, model_id, result)
      and (result.part, result.size, result.since) == (new.part, new.size, new.since)
      and result.count == new.count
      and old db.bins.row(result.number) is none
  }

  number = open(edit db, edit tx, model_id, new)
  access.bin(db, number).shown(number)
}

// Returns the new bin's number.
pub fn open(edit db: State, edit tx: Tx, model_id: Int, new: NewBin) -> Int {
  claim if succeeds {
    db.bins.row(result) is some(bin)
      and bin.model_id == model_id
      and (bin.part, bin.size, bin.since) == (new.part, new.size, new.since)
      and bin.count == new.count
  }

  _ = access.model(db, model_id)
  NewBin { part, size, count, since, place } = new
  check_not_future(since, tx.now)
  number = db.bins.size() + 1
  db.bins.insert(number, SavedBin { model_id, part, size, count: 0, since, place })
  stock.write_line(edit db, edit tx, number, :counted, count)
  number
}

// This adds to whatever is there by now, so two people can fill one bin at once. `size` is what the
// member measured their pieces against.
export mutation top_up(
  _: User,
  edit db: State,
  edit tx: Tx,
  visit: Visit,
  size: PartSize,
  count: Quantity,
  since: time.Date,
) {
  claim if succeeds {
    count_of(db, visit.number) == count_of(old db, visit.number) + count
  }

  // Pieces that went on record at some other size would be planned into bad bearings.
  claim if succeeds { db.bins.row(visit.number)?.size == size }

  // A bin is as old as its oldest pieces.
  claim if succeeds and old db.bins.row(visit.number) is some(was) {
    db.bins.row(visit.number)?.since
      == (if was.count > 0 and was.since < since { was.since } else { since })
  }

  number = visit.number
  bin = access.bin(db, number)
  if bin.size != size or is_late(db, visit, :top_up) {
    fail late_saves.stop(
      "Someone has changed this bin's size. Check that yours match, and add them again."
    )
  }

  check_not_future(since, tx.now)
  stock.take_date(edit db, number, since)
  stock.write_line(edit db, edit tx, number, :counted, count, screen: visit.screen)
}

export mutation recount(_: User, edit db: State, edit tx: Tx, visit: Visit, count: Recount) {
  claim if succeeds { count_of(db, visit.number) == count }

  number = visit.number
  bin = access.bin(db, number)
  if is_late(db, visit, :recount) {
    fail late_saves.stop(
      "Someone changed this bin while you were counting. Check your count, and save again."
    )
  }

  db.bins.put(number, SavedBin { ..bin, recounted_after: db.batches.size() })
  stock.write_line(edit db, edit tx, number, :recounted, count - bin.count, screen: visit.screen)
}

// Whether something that this member doesn't know of stops their save.
fn is_late(db: State, visit: Visit, save: BinSave) -> Bool {
  later = db.history.all().under(visit.number).after((visit.number, visit.last_line)).values()
  later.any(entry => visit.is_stopped_by(save, entry.event, entry.screen))
}

export mutation correct(
  _: User,
  edit db: State,
  edit tx: Tx,
  number: Int,
  change: Edit<Details>,
  screen: ScreenId? = none,
) -> Details {
  saved = access.bin(db, number)
  Details { size, since, place } = change.over(details_of(saved))
  check_not_future(since, tx.now)
  (redated_after, redated_after_job) = if since == saved.since {
    (saved.redated_after, saved.redated_after_job)
  } else {
    (db.batches.size(), db.jobs.size())
  }

  db.bins.put(number, SavedBin { ..saved, size, since, place, redated_after, redated_after_job })
  if size != saved.size {
    stock.write_line(edit db, edit tx, number, :remeasured(saved.size), 0, screen: screen)
  }

  if since != saved.since {
    stock.write_line(edit db, edit tx, number, :redated(saved.since, since), 0)
  }

  Details { size, since, place }
}

// The bin's batches and jobs stay with the model that they were made for.
export mutation move_to(_: User, edit db: State, edit tx: Tx, number: Int, model_id: Int) {
  // The rules would hold if every move were refused, or if it went somewhere else.
  claim succeeds
    == (old db.bins.row(number) is some(was)
      and was.model_id != model_id
      and old db.models.row(model_id) is not none)
  claim if succeeds { db.bins.row(number)?.model_id == model_id }

  // No model gains or loses the credit for work that has been done.
  claim every id: Int { good_for_model(db, id) == good_for_model(old db, id) }
  claim every id: Int { scrapped_for_model(db, id) == scrapped_for_model(old db, id) }

  bin = access.bin(db, number)
  model = access.model(db, model_id)
  if bin.model_id == model_id {
    fail calls.invalid("{fit.bin_label(bin.part, number)} is already in {model.name}.")
  }

  db.bins.put(number, SavedBin { ..bin, model_id })
  stock.write_line(edit db, edit tx, number, :moved(bin.model_id, model_id), 0)
}

fn check_not_future(since: time.Date, now: Moment) {
  if stock.is_future(since, now) {
    fail calls.invalid("That day hasn't come yet.", field: "since")
  }
}

spec fn count_of(db: State, number: Int) -> Int { db.bins.row(number)?.count else 0 }
