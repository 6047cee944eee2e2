// Where a member takes work to the bench, or records a batch directly. It opens on a line of the
// plan, but any bins can be chosen.
import calls { Seen }
import format { Flat }
import widgets/dialog { Dialog }
import widgets/toasts
import ../../share/fit { Bin, Combination, Quantity, Recipe }
import ../../share/late_saves { Terms }
import ../../share/wording { mm }
import ../../src/batches { Assembly, Note }
import ../../src/bins
import ../../src/draws { Work }
import ../../src/jobs
import ../../src/plans { Line, PlanSheet }
import ./gauge { Gauge }
import ./layout { Field }
import ./parts { Buttons }
import ./stopping { stop_once }

pub table Purpose | title: Str               | bearings_label: Str  | accept: Str {
  job             | "Take work to the bench" | "Bearings to take"   | "Take to the bench"
  batch           | "Record a batch"         | "Bearings assembled" | "Record batch"
}

// The bins stay as they were chosen while the plan moves on, since they're on the member's bench.
pub view WorkDialog(
  purpose: Purpose,
  model_id: Int,
  plan: PlanSheet,
  stop: stop_once<Terms>,
  start: Line,
  on.close,
) {
  var chosen = start.bins
  var bearings: Quantity? = Quantity.of(start.bearings)
  live bins = Combination {
    outer: latest(plan.stock, @chosen.outer),
    inner: latest(plan.stock, @chosen.inner),
    ball: latest(plan.stock, @chosen.ball),
  }

  // allow(unchecked-edit): `check` stops the save if a refresh has changed the terms.
  fn seen() -> Seen<Terms> { Seen.of(stop.check()) }

  fn take_to_bench(work: Work) {
    number = await Server.jobs.take_to_bench(model_id, seen(), work) catch e { fail stop.noted(e) }
    toasts.show("Job {number} is at the bench.", kind: :success)
  }

  fn record(work: Work, note: Note) {
    assembly = Assembly { work: Flat(work), note }
    number = await Server.batches.record(model_id, seen(), assembly) catch e { fail stop.noted(e) }
    toasts.show("Batch {number} is recorded.", kind: :success)
  }

  <Dialog aria-label={purpose.title} class="work" on.close={on.close()}>
    // allow(unchecked-edit): It adds a job or a batch, and only suggests the plan's line.
    <form
      on.submit={
        if purpose is :job { await take_to_bench(form) } else { await record(form) }
        await on.close()
      }
    >
      <h2>{purpose.title}</h2>
      <BinSelect stock={plan.stock} bin={@bins.outer} on.choose={@chosen.outer = value}/>
      <BinSelect stock={plan.stock} bin={@bins.inner} on.choose={@chosen.inner = value}/>
      <BinSelect stock={plan.stock} bin={@bins.ball} on.choose={@chosen.ball = value}/>
      for bin in [@bins.outer, @bins.inner, @bins.ball] if bin.count == 0 {
        <MovedAway model_id={model_id} number={bin.number}/>
      }
      <Verdict recipe={plan.recipe} bins={@bins}/>
      <div class="field-row">
        <Field
          label={purpose.bearings_label}
          name="bearings"
          value={edit @bearings}
          inputmode="numeric"
          required
          autofocus
        />
        if purpose is :batch {
          <Field label="Note (optional)" name="note" placeholder="Lot or work order"/>
        }
      </div>
      if @bearings is some(count) {
        <p class="muted takes">
          "This takes {count.with_noun("ring", "rings")} from each bin of rings, and {(count * plan.recipe.balls).with_noun("ball", "balls")}."
        </p>
      }
      <Buttons accept={purpose.accept} on.cancel={on.close()}/>
    </form>
  </Dialog>
}

// A bin that's no longer in stock has been emptied or moved, so it holds nothing for this model.
fn latest(stock: [Bin], bin: Bin) -> Bin {
  stock.first_where(it => it.number == bin.number) else Bin { ..bin, count: 0 }
}

view MovedAway(model_id: Int, number: Int) {
  live sheet = Server.bins.sheet(number)

  if @sheet is some(sheet) and sheet.model_id != model_id {
    <p class="alert warning">
      "{sheet.bin.label()} has been moved to {sheet.model_name}, so it holds nothing for this model."
    </p>
  }
}

view BinSelect(stock: List<Bin>, bin: Bin, on.choose: Bin) {
  live choices = (
    stock.filter(it => it.part == bin.part and it.number != bin.number) + [bin]
  ).sorted_by(it => (it.size, it.number))

  <label>
    "{bin.part.title} bin"
    <select
      name={bin.part.name}
      value={bin.number}
      on.change={
        if @choices.first_where(it => it.number == value) is some(found) { on.choose(found) }
      }
    >
      for choice in @choices {
        <option value={choice.number}>
          "{choice.label()} · {mm(choice.size)} mm · holds {choice.count.with_commas()}"
        </option>
      }
    </select>
  </label>
}

view Verdict(recipe: Recipe, bins: Combination) {
  live looseness = bins.looseness()
  live most = recipe.most_bearings(bins.outer.count, bins.inner.count, bins.ball.count)

  <div class="verdict" role="status">
    <Gauge recipe={recipe} looseness={@looseness}/>
    if not recipe.accepts(@looseness) {
      <p class="danger">
        "Too {if @looseness < recipe.tightest { "tight" } else { "loose" }}. It has to be {wording.range(recipe)}."
      </p>
    } else if @most == 0 {
      <p class="danger">"In range, but there isn't enough for one bearing."</p>
    } else {
      <p>"In range, with enough for {@most.with_noun("bearing", "bearings")}."</p>
    }
  </div>
}
