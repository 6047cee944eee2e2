// The three ways to change a bin by hand.
import calls { Seen }
import editing { Draft }
import widgets/dialog { Dialog }
import ../../share/fit { Bin }
import ../../share/wording { mm }
import ../../src/bins { BinSheet, Marking, Tally }
import ./layout { Field }
import ./parts { Buttons, today }

pub view TopUpDialog(bin: Bin, seen: Seen<Marking>, on.close) {
  var first_shown = today()

  <Dialog aria-label="Add to {bin.label()}" on.close={on.close()}>
    // allow(unchecked-edit): It adds to the bin, and only suggests today's date.
    <form
      on.submit={
        await Server.bins.top_up(seen, form)
        await on.close()
      }
    >
      <h2>"Add to {bin.label()}"</h2>
      <p class="muted">"This is for more {bin.part.plural} that measure {mm(bin.size)} mm."</p>
      <Field label="How many more" name="count" inputmode="numeric" required autofocus/>
      <Field label="Left over since" name="since" type="date" value={@first_shown} required/>
      <Buttons accept="Add to the bin" on.cancel={on.close()}/>
    </form>
  </Dialog>
}

pub view RecountDialog(sheet: BinSheet, seen: Seen<Tally>, on.close) {
  <Dialog aria-label="Recount {sheet.bin.label()}" on.close={on.close()}>
    <form
      on.submit={
        await Server.bins.recount(seen, form)
        await on.close()
      }
    >
      <h2>"Recount {sheet.bin.label()}"</h2>
      <p class="muted">
        "The records say {sheet.bin.count.with_commas()}. If anyone is assembling from this bin, let them record their batch first. Enter 0 for a bin that was scrapped, or added by mistake."
      </p>
      <Field label="How many are there" name="count" inputmode="numeric" required autofocus/>
      <Buttons accept="Save count" on.cancel={on.close()}/>
    </form>
  </Dialog>
}

pub view CorrectDialog(sheet: BinSheet, on.close) {
  var draft = Draft.of(sheet.details)

  <Dialog aria-label="Correct {sheet.bin.label()}" on.close={on.close()}>
    <form
      edits={edit @draft}
      key={sheet.bin.number}
      on.submit={
        await Server.bins.correct(sheet.bin.number, form)
        await on.close()
      }
    >
      <h2>"Correct {sheet.bin.label()}"</h2>
      <Field label="Size (mm)" value={edit @draft.size} inputmode="decimal" required/>
      <Field label="Left over since" type="date" value={edit @draft.since} required/>
      <Field label="Place (optional)" value={edit @draft.place}/>
      <Buttons accept="Save details" on.cancel={on.close()}/>
    </form>
  </Dialog>
}
