// What members do in a scene, and what they read back, by calling the server as the page would.
// Those that return an ExportCall leave it to the scene to send.
import calls { Edit, ExportCall, Seen }
import format { Flat }
import time
import server/scenarios { TestClient }
import ../../share/fit { Combination, Part, PartSize, Quantity, Recipe }
import ../../share/late_saves { Terms, Visit }
import ../../share/pieces { Pieces }
import ../batches { Assembly, Note }
import ../bins { Details, NewBin, Recount }
import ../draws { Work }
import ../jobs { GoodBearings, Outcome }
import ../models { Settings }
import ../overview
import ../plans
import ./shelves { day, three_bins, usual }

// ## Models and bins

pub fn set_recipe(leader: TestClient, recipe: Recipe) {
  was = leader.send(Server.models.settings(1))
  _ = leader.send(Server.models.change(1, Edit.of(was, Settings { ..was, recipe })))
}

// As from a screen that has just been opened on the bin.
pub fn new_visit(member: TestClient, number: Int) -> Visit {
  Visit {
    number,
    last_line: member.send(Server.bins.sheet(number)).history[0].id,
    screen: Random.below(1 << 50),
  }
}

pub fn recount_to(member: TestClient, number: Int, count: Recount) {
  member.send(Server.bins.recount(new_visit(member, number), count))
}

// "z" sorts after every line's id, so this has missed nothing in the bin's history.
pub fn add_to(number: Int, size: PartSize, count: Quantity, since: time.Date) -> ExportCall<()> {
  Server.bins.top_up(Visit { number, last_line: "z", screen: 0 }, size, count, since)
}

pub fn resize(member: TestClient, number: Int, size: PartSize) {
  was = member.send(Server.bins.sheet(number)).details
  _ = member.send(Server.bins.correct(number, Edit.of(was, Details { ..was, size })))
}

pub fn redate(member: TestClient, number: Int, since: Str) {
  was = member.send(Server.bins.sheet(number)).details
  _ = member.send(Server.bins.correct(number, Edit.of(was, Details { ..was, since: day(since) })))
}

// ## Jobs and batches

// What a member has seen of a model whose recipe has never been changed.
pub fn as_first_set(recipe: Recipe) -> Seen<Terms> { Seen.of(Terms { recipe, revision: 0 }) }

// What they'd see of model 1 now.
pub fn as_now_set(member: TestClient) -> Seen<Terms> {
  plan = member.send(Server.plans.sheet(1))
  Seen.of(Terms { recipe: plan.recipe, revision: plan.revision })
}

pub fn assemble(
  outer: Int,
  inner: Int,
  ball: Int,
  bearings: Quantity,
  note: Note = "",
  model_id: Int = 1,
  seen: Seen<Terms> = as_first_set(usual.recipe),
) -> ExportCall<Int> {
  work = Work { outer, inner, ball, bearings }
  Server.batches.record(model_id, seen, Assembly { work: Flat(work), note })
}

// Takes from the bins of `three_bins`, unless it's given others.
pub fn to_bench(
  bearings: Quantity,
  outer: Int = 1,
  inner: Int = 2,
  ball: Int = 3,
) -> ExportCall<Int> {
  Server.jobs.take_to_bench(1, as_first_set(usual.recipe), Work { outer, inner, ball, bearings })
}

pub fn finishing(good: GoodBearings, scrap: Pieces = Pieces {}, job: Int = 1) -> ExportCall<Int?> {
  Server.jobs.finish(job, Outcome { good, scrap })
}

// Adds model 2, with bins 4, 5 and 6, and takes that many bearings from them.
pub fn job_of_second_model(lea: TestClient, bearings: Quantity) -> Int {
  id = lea.send(Server.models.add(Settings { ..usual, name: "6205" }))
  sizes: List<PartSize> = [42, 25.99, 8]
  for i, part in Part.all {
    _ = lea.send(Server.bins.add(id, NewBin {
      part,
      size: sizes[i],
      count: 99,
      since: day("2026-01-05"),
    }))
  }

  lea.send(Server.jobs.take_to_bench(id, as_first_set(usual.recipe), Work {
    outer: 4,
    inner: 5,
    ball: 6,
    bearings,
  }))
}

// Job 1 has emptied OR-1 of January's rings, and two of December's have been added.
pub fn refilled_bin() -> TestClient {
  lea = three_bins(outers: 10)
  _ = lea.send(to_bench(10))
  lea.send(add_to(1, 42, 2, day("2026-12-01")))
  lea
}

// ## Reading back

// The counts of model 1's bins, in the order that they were added.
pub fn counts(member: TestClient) -> List<Int> {
  member.send(Server.bins.list(1)).map(bin => Int(bin.count))
}

// What OR-1 holds, and since when.
pub fn first_bin(member: TestClient) -> Text {
  bin = member.send(Server.bins.sheet(1)).bin
  "{bin.count} since {bin.since}"
}

// Each line of the plan, with its looseness.
pub fn planned(member: TestClient, model_id: Int = 1) -> List<Text> {
  member.send(Server.plans.sheet(model_id)).lines.map(line => {
    Combination { outer, inner, ball } = line.bins
    "{line.bearings} from {outer.label()} {inner.label()} {ball.label()} at {line.bins.looseness()}"
  })
}

// OR-1's history, oldest first.
pub fn story(member: TestClient) -> List<Text> {
  lines = member.send(Server.bins.sheet(1)).history.reversed()
  lines.map(line => Text("{line.who} {line.change} {line.remark}".trim()))
}

pub fn rescued_by_model(member: TestClient) -> List<Int> {
  member.send(Server.overview.figures()).models.map(card => card.rescued)
}
