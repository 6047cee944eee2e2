// The one way to change what a bin holds, which also writes its history.
import server/saved_state { Tx }
import ./access
import ./rows { Entry, Event, Stamp }
import ./state { State }

pub fn stamp(tx: Tx) -> Stamp { Stamp { user_id: tx.user_id, at: tx.now } }

// Adds `change` to the bin's count. The caller has checked that it holds enough.
pub fn move_pieces(edit db: State, edit tx: Tx, number: Int, event: Event, change: Int) {
  var bin = access.bin(db, number)
  bin.count += change
  db.bins.put(number, bin)
  db.history.insert((number, tx.new_id()), Entry { bin: number, event, change, stamp: stamp(tx) })
}
