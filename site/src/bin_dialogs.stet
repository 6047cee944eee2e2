// The four ways to change a bin by hand.
import calls { Edit }
import editing { Draft }
import time
import widgets/dialog { Dialog }
import ../../share/fit { Bin, Quantity }
import ../../share/history { ScreenId }
import ../../share/late_saves { Visit }
import ../../share/wording { mm }
import ../../src/bins { BinSheet, Details, Recount }
import ../../src/models { ListedModel }
import ./layout { Field }
import ./parts { Buttons, today }
import ./size_warning { details_saver }
import ./stopping { stop_once }

pub view TopUpDialog(bin: Bin, screen: ScreenId, stop: stop_once<Text>, on.close) {
  var first_shown = today()

  fn save(count: Quantity, since: time.Date) {
    visit = Visit { number: bin.number, last_line: stop.check(), screen }
    await Server.bins.top_up(visit, bin.size, count, since) catch e { fail stop.noted(e) }
    await on.close()
  }

  <Dialog aria-label="Add to {bin.label()}" on.close={on.close()}>
    // allow(unchecked-edit): It adds to the bin, and only suggests today's date.
    <form on.submit={await save(form)}>
      <h2>"Add to {bin.label()}"</h2>
      <p class="muted">"This is for more {bin.part.plural} that measure {mm(bin.size)} mm."</p>
      <Field label="How many more" name="count" inputmode="numeric" required autofocus/>
      <Field label="Left over since" name="since" type="date" value={@first_shown} required/>
      <Buttons accept="Add to the bin" on.cancel={on.close()}/>
    </form>
  </Dialog>
}

pub view RecountDialog(sheet: BinSheet, screen: ScreenId, stop: stop_once<Text>, on.close) {
  fn save(count: Recount) {
    visit = Visit { number: sheet.bin.number, last_line: stop.check(), screen }
    await Server.bins.recount(visit, count) catch e { fail stop.noted(e) }
    await on.close()
  }

  <Dialog aria-label="Recount {sheet.bin.label()}" on.close={on.close()}>
    <form on.submit={await save(form)}>
      <h2>"Recount {sheet.bin.label()}"</h2>
      <p class="muted">
        "The records say {sheet.bin.count.with_commas()}. If anyone is assembling from this bin without a job, let them record their batch first. Enter 0 for a bin that was scrapped, or added by mistake."
      </p>
      <p>
        "{sheet.at_bench.with_commas()} of its pieces {if sheet.at_bench == 1 { "is" } else { "are" }} at the bench. A recount covers only what's in the bin."
      </p>
      <Field label="How many are there" name="count" inputmode="numeric" required autofocus/>
      <Buttons accept="Save count" on.cancel={on.close()}/>
    </form>
  </Dialog>
}

pub view CorrectDialog(sheet: BinSheet, screen: ScreenId, on.close) {
  var draft = Draft.of(sheet.details)
  live saver = details_saver(sheet.bin, screen)

  fn save(change: Edit<Details>) {
    await @saver.save(change)
    await on.close()
  }

  <Dialog aria-label="Correct {sheet.bin.label()}" on.close={on.close()}>
    <form edits={edit @draft} key={sheet.bin.number} on.submit={await save(form)}>
      <h2>"Correct {sheet.bin.label()}"</h2>
      <p class="muted">
        "A change of size always means that this bin was mismeasured, so its batches are checked again. Pieces of another size get a new bin."
      </p>
      <Field label="Size (mm)" value={edit @draft.size} inputmode="decimal" required/>
      <Field label="Left over since" type="date" value={edit @draft.since} required/>
      <Field label="Place (optional)" value={edit @draft.place}/>
      <Buttons accept="Save details" on.cancel={on.close()}/>
    </form>
  </Dialog>
}

pub view MoveDialog(sheet: BinSheet, models: List<ListedModel>, on.close) {
  var chosen: Int? = none

  // The choice stays if someone else moves the bin there first, so that its member is told.
  live choices = models.filter(model => model.id != sheet.model_id or model.id == @chosen)

  <Dialog aria-label="Move {sheet.bin.label()}" on.close={on.close()}>
    <form
      on.submit={
        await Server.bins.move_to(sheet.bin.number, form)
        await on.close()
      }
    >
      <h2>"Move {sheet.bin.label()}"</h2>
      <p class="muted">
        "It's in {sheet.model_name}. It keeps its label, count, date and history, and the batches that were made from it stay with their model."
      </p>
      if sheet.at_bench > 0 {
        <p class="alert warning">
          "{sheet.at_bench.with_commas()} of its pieces {if sheet.at_bench == 1 { "is" } else { "are" }} at the bench. A job is stopped while one of its bins is in another model, and can then make no good bearings."
        </p>
      }
      <div>
        <label>
          "Move to"
          <select name="model_id" value={edit @chosen} required autofocus>
            <option value="">"Choose a model"</option>
            for model in @choices {
              <option value={model.id}>
                "{model.name}{if model.is_archived { " (archived)" } else { "" }}"
              </option>
            }
          </select>
        </label>
      </div>
      <Buttons accept="Move bin" on.cancel={on.close()}/>
    </form>
  </Dialog>
}
