// Where a job's taker, or a leader, says how it turned out.
import widgets/dialog { Dialog }
import widgets/toasts
import ../../share/finishing { what_goes_back }
import ../../share/fit { Part, bin_label }
import ../../share/pieces { Amount, Pieces }
import ../../src/bench { OpenJob }
import ../../src/jobs { GoodBearings }
import ./layout { Field }
import ./parts { Buttons }

pub view FinishDialog(job: OpenJob, on.close) {
  var good: GoodBearings? = if job.why_stopped is none { job.bearings } else { 0 }
  var outer: Amount? = 0
  var inner: Amount? = 0
  var ball: Amount? = 0
  live scrap = pieces_from(@outer, @inner, @ball)

  <Dialog aria-label="Finish job {job.number}" class="work" on.close={on.close()}>
    <form
      on.submit={
        number = job.number
        batch = await Server.jobs.finish(number, form)
        record = if batch is some(made) { "as batch {made}" } else { "with no batch" }
        toasts.show("Job {number} is finished, {record}.", kind: :success)
        await on.close()
      }
    >
      <h2>"Finish job {job.number}"</h2>
      <p class="muted">
        "{job.who} took the pieces for {job.bearings.with_noun("bearing", "bearings")}, with {job.balls_each.with_noun("ball", "balls")} each."
      </p>
      if job.why_stopped is some(reason) {
        <p class="alert danger">
          "This job is stopped, so it can only be finished with no good bearings. {reason}"
        </p>
      }
      <Field
        label="Good bearings"
        name="good"
        value={edit @good}
        inputmode="numeric"
        required
        autofocus
      />
      <div class="field-row scrap">
        <Field
          label="Outer rings scrapped"
          name="scrap.outer"
          value={edit @outer}
          inputmode="numeric"
          required
        />
        <Field
          label="Inner rings scrapped"
          name="scrap.inner"
          value={edit @inner}
          inputmode="numeric"
          required
        />
        <Field
          label="Balls scrapped"
          name="scrap.ball"
          value={edit @ball}
          inputmode="numeric"
          required
        />
      </div>
      <div class="verdict goes-back" role="status">
        if (@good, @scrap) is (some(bearings), some(scrapped)) {
          <GoesBack job={job} good={bearings} scrap={scrapped}/>
        } else {
          <p>"Enter all four numbers, to see what goes back."</p>
        }
      </div>
      <Field label="Note (optional)" name="note" placeholder="Lot or work order"/>
      <Buttons accept="Finish job" on.cancel={on.close()}/>
    </form>
  </Dialog>
}

fn pieces_from(outer: Amount?, inner: Amount?, ball: Amount?) -> Pieces? {
  Pieces { outer: try outer, inner: try inner, ball: try ball }
}

view GoesBack(job: OpenJob, good: GoodBearings, scrap: Pieces) {
  live back: Pieces? = what_goes_back(job.bearings, job.balls_each, good, scrap) catch _ { none }

  if @back is some(back) {
    <strong>"What goes back"</strong>
    <ul>
      for (part, bin) in [(Part.outer, job.outer), (Part.inner, job.inner), (Part.ball, job.ball)]
          key bin {
        <li>"{back.of_part(part).with_noun(part.noun, part.plural)} to {bin_label(part, bin)}"</li>
      }
    </ul>
  } else {
    <p class="danger">"That's more than this job took."</p>
  }
}
