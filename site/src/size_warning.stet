// Telling whoever saves a bin's new size which batches it puts out of range.
//
// A save's reply can be lost, so the warning mustn't wait for one. A new size is in doubt from when
// it's sent, until the first of these:
// - It's refused. Nothing more is said.
// - A save succeeds, or the screen shows that size. Its batches are then checked, which ends in
//   :out_of_range, in :check_failed, or in no warning if they're all good.
// - Its form is closed, which ends in :closed_in_doubt.
import calls { Edit }
import form_state
import locale
import widgets/toasts
import ../../share/fit { Bin, PartSize }
import ../../share/history { ScreenId }
import ../../share/wording { mm }
import ../../src/batch_range { OutOfRange }
import ../../src/bins { Details }

type Warning = out_of_range(OutOfRange) | check_failed | closed_in_doubt

const unchecked =
  "but its batches couldn't be checked. Look under Batches for any that are out of range."

fn message_for(bin: Bin, warning: Warning) -> Text {
  match warning {
    :out_of_range(found) => {
      bearings = found.bearings.with_noun("bearing", "bearings")
      noun = if found.batches.size == 1 { "batch" } else { "batches" }
      numbers = locale.list(found.batches.map(number => "{number}"))
      "{bin.label()} at {mm(found.size)} mm leaves {bearings} out of range, and not counted as rescued: {noun} {numbers}."
    }
    :check_failed => "{bin.label()}'s size is saved, {unchecked}"
    :closed_in_doubt => "{bin.label()}'s size may have been saved, {unchecked}"
  }
}

fn warn(bin: Bin, warning: Warning) {
  toasts.show(message_for(bin, warning), kind: :warning, duration: 0s)
}

// Saves a bin's details for a form, and follows each new size for as long as that form is open.
pub helper details_saver(bin: Bin, screen: ScreenId) {
  var in_doubt: List<PartSize> = []

  pub fn save(change: Edit<Details>) {
    size = form_state.typed(change).size
    is_new = size != bin.size and not @in_doubt.has(size)
    if is_new { @in_doubt.push(size) }
    await Server.bins.correct(bin.number, change, screen: screen) catch e {
      // Refusing a second try doesn't settle the first.
      is_refused = e.kind is not :uncertain | :failed
      if is_new and is_refused { @in_doubt.retain(it => it != size) }
      fail e
    }

    if not @in_doubt.is_empty() {
      @in_doubt.clear()
      check_batches(bin)
    }
  }

  task check_once_shown {
    run while @in_doubt.has(bin.size)

    @in_doubt.retain(size => size != bin.size)
    check_batches(bin)
  }

  // This covers every way of closing the form, including Back.
  task warn_if_closed_in_doubt {
    on_exit(() => {
      if not @in_doubt.is_empty() { warn(bin, :closed_in_doubt) }
    })

    await sleep(forever)
  }
}

// This outlasts the form. The size has been saved by now, so a lost answer mustn't pass for good
// news.
action check_batches(bin: Bin) {
  overlap if running

  found = await Server.batch_range.of_bin(bin.number) catch _ {
    warn(bin, :check_failed)
    return
  }

  if not found.batches.is_empty() { warn(bin, :out_of_range(found)) }
}
