// A made-up model with its bins, for a leader who wants to see how the app works.
import time
import server/backend { Staff, Tx }
import ../share/fit { Part, PartSize, Quantity, Recipe }
import ./bins { NewBin }
import ./models { Settings }
import ./state { State }

// Each has a part, a size, a count, an age in days and a place.
const trays: List<(Part, PartSize, Quantity, Int, Text)> = [
  (:outer, 41.426, 64, 96, "Rack A1"),
  (:outer, 41.432, 120, 41, "Rack A1"),
  (:outer, 41.438, 85, 73, "Rack A2"),
  (:outer, 41.444, 48, 12, "Rack A2"),
  (:outer, 41.452, 70, 58, "Rack A3"),
  (:outer, 41.466, 36, 130, "Rack A3"),
  (:inner, 25.536, 90, 88, "Rack B1"),
  (:inner, 25.542, 55, 20, "Rack B1"),
  (:inner, 25.548, 140, 64, "Rack B2"),
  (:inner, 25.556, 42, 33, "Rack B2"),
  (:inner, 25.564, 75, 110, "Rack B3"),
  (:inner, 25.596, 18, 7, "Rack B3"),
  (:ball, 7.936, 900, 150, "Ball store"),
  (:ball, 7.938, 2_400, 45, "Ball store"),
  (:ball, 7.94, 600, 80, "Ball store"),
]

// Returns the model's id. It can only be loaded once, since no two models share a name.
export mutation load(_: Staff, edit db: State, edit tx: Tx) -> Int {
  recipe = Recipe { tightest: 8, loosest: 16, balls: 8 }
  id = models.insert(edit db, Settings { name: "Example 6204", recipe })
  for (part, size, count, age, place) in trays {
    invariant every number: Int {
      if old db.bins.row(number) is some(was) { db.bins.row(number)?.model_id == was.model_id }
    }

    since = time.date(tx.now).plus_days(-age) else panic("that's a recent date")
    _ = bins.open(edit db, edit tx, id, NewBin { part, size, count, since, place })
  }

  id
}
