// The one way to change what a bin holds, which also writes its history.
import time
import server/saved_state { Tx }
import ../share/history { Event, ScreenId }
import ./access
import ./rows { Draw, Entry, Stamp }
import ./state { State }

pub fn stamp(tx: Tx) -> Stamp { Stamp { user_id: tx.user_id, at: tx.now } }

// Writes a line in the bin's history, and adds its `change`, which may be 0, to the count. The
// caller has checked that it holds enough.
pub fn write_line(
  edit db: State,
  edit tx: Tx,
  number: Int,
  event: Event,
  change: Int,
  screen: ScreenId? = none,
) {
  var bin = access.bin(db, number)
  bin.count += change
  db.bins.put(number, bin)

  // The Entry stays inline. Two proofs about a finish only just pass, and naming it has lost them.
  db.history.insert((number, tx.new_id()), Entry {
    bin: number,
    event,
    change,
    stamp: stamp(tx),
    screen,
  })
}

// A bin is as old as its oldest pieces, so call this before adding some from that day.
pub fn take_date(edit db: State, number: Int, since: time.Date) {
  var bin = access.bin(db, number)
  if bin.count == 0 or since < bin.since { bin.since = since }
  db.bins.put(number, bin)
}

// Puts back pieces that were drawn from a bin. They bring their date, unless someone has corrected
// the bin's since. Theirs is only in the future if the server's clock has been set back.
pub fn put_back(
  edit db: State,
  edit tx: Tx,
  draw: Draw,
  event: Event,
  pieces: Int,
  is_redated: Bool,
) {
  if draw.since is some(since) and pieces > 0 and not is_redated and not is_future(since, tx.now) {
    take_date(edit db, draw.bin, since)
  }

  write_line(edit db, edit tx, draw.bin, event, pieces)
}

// The server doesn't know the plant's time zone, so it allows for the one that's furthest ahead.
pub fn is_future(day: time.Date, now: Moment) -> Bool { day > time.date(now + 14h) }
