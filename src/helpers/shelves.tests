// The models and bins that scenes start from.
import time
import server/scenarios { TestClient }
import ../../share/fit { Part, PartSize, Quantity, Recipe }
import ../bins { NewBin }
import ../models { Settings }
import ./users { invited }

// Scenes start on 2027-03-01.
pub fn day(text: Str) -> time.Date { time.Date.parse(text) else panic("that isn't a date") }

// Most scenes use this model, which accepts 5 to 20 µm and takes 8 balls.
pub const usual = Settings { name: "6204", recipe: Recipe { tightest: 5, loosest: 20, balls: 8 } }

// Returns Lea, the leader, once she has added the usual model as number 1.
pub fn leader_with_model() -> TestClient {
  (lea, _) = invited("lea", :leader)
  expect lea.send(Server.models.add(usual)) == 1
  lea
}

// Counts a new bin of model 1, and returns its number.
pub fn count_in(
  member: TestClient,
  part: Part,
  size: PartSize,
  count: Quantity,
  since: Str = "2027-02-01",
) -> Int {
  member.send(Server.bins.add(1, NewBin { part, size, count, since: day(since) })).number
}

// Returns the leader, once she has counted OR-1, IR-2 and B-3, which fit at 10 µm.
pub fn three_bins(outers: Quantity = 30, inners: Quantity = 30) -> TestClient {
  (lea, since) = (leader_with_model(), "2026-01-05")
  _ = count_in(lea, :outer, 42, outers, since: since)
  _ = count_in(lea, :inner, 25.99, inners, since: since)
  _ = count_in(lea, :ball, 8, 800, since: since)
  lea
}

// Returns the leader, once she has counted these bins. Worked by hand, the plan is:
// - 12 from OR-2, the oldest, with IR-3 and B-4, at 20 µm.
// - 18 from OR-1 with the rest of IR-3 and B-4, at 10 µm.
// - 3 from OR-5 with IR-6 and B-7, at 14 µm, which leaves 6 of those balls.
// IR-8 fits nothing.
pub fn stocked_shelf() -> TestClient {
  lea = leader_with_model()
  _ = count_in(lea, :outer, 42, 25, since: "2027-02-10")
  _ = count_in(lea, :outer, 42.01, 12, since: "2027-01-05")
  _ = count_in(lea, :inner, 25.99, 30)
  _ = count_in(lea, :ball, 8, 1_000)
  _ = count_in(lea, :outer, 42.1, 9, since: "2027-02-15")
  _ = count_in(lea, :inner, 26.066, 4, since: "2027-02-16")
  _ = count_in(lea, :ball, 8.01, 30)
  _ = count_in(lea, :inner, 25.9, 2, since: "2027-02-20")
  lea
}

// What the bins of `stocked_shelf` hold.
pub const untouched: List<Int> = [25, 12, 30, 1_000, 9, 4, 30, 2]

pub const looser = Settings {
  name: "6204 C3",
  recipe: Recipe { tightest: 13, loosest: 28, balls: 8 },
}

// Adds model 2 to `three_bins`, with the younger IR-4, B-5 and OR-6, which fit at 26 µm.
pub fn two_models() -> TestClient {
  lea = three_bins()
  id = lea.send(Server.models.add(looser))
  trays: List<(Part, PartSize, Quantity)> = [
    (:inner, 25.975, 20), (:ball, 8, 400), (:outer, 42.001, 20),
  ]
  for (part, size, count) in trays {
    _ = lea.send(Server.bins.add(id, NewBin { part, size, count, since: day("2026-06-01") }))
  }

  lea
}
