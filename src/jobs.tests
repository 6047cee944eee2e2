import calls { ExportCall }
import tasks
import extra/data_table { Query }
import server/scenarios { TestClient }
import ../share/fit { Quantity, Recipe }
import ./batch_log
import ./batch_range
import ./batches
import ./bins
import ./main { play }
import ./overview
import ./plans
import ./helpers/shelves { day, stocked_shelf, three_bins, two_models, untouched, usual }
import ./helpers/users { joined }
import ./helpers/work {
  add_to, assemble, counts, finishing, first_bin, recount_to, redate, refilled_bin, resize,
  set_recipe, to_bench,
}

// Returns the message that the call is refused with, or "".
fn refusal_of(member: TestClient, call: ExportCall<Int>) -> Text {
  _ = member.send(call) catch e { return "{e.message}" }
  ""
}

// ## Taking

test "a job's pieces leave their bins at once, so nobody else can have them" with scenarios {
  play(() => {
    (lea, ann, bo) = (three_bins(), joined("ann"), joined("bo"))
    recount_to(lea, 3, 240)
    expect ann.send(to_bench(20)) == 1 and counts(lea) == [10, 10, 80]
    expect lea.send(Server.plans.sheet(1)).bearings == 10
    line = lea.send(Server.bins.sheet(3)).history[0]
    expect line.event == :taken(1) and line.who == "ann" and line.change == -160

    why = "This needs 11 outer rings, but OR-1 now holds 10. Nothing was taken."
    expect bo.send(to_bench(11)) fails e and e.message == why
    expect bo.send(assemble(1, 2, 3, 11)) fails e and e.message == why
    expect counts(lea) == [10, 10, 80]
    expect bo.send(to_bench(10)) == 2 and counts(lea) == [0, 0, 0]
  })
}

test "a job is refused as its batch would be, and takes nothing" with scenarios {
  play(() => {
    lea = stocked_shelf()
    (outer, inner, ball, bearings): (Int, Int, Int, Quantity) =
      each((2, 3, 4, 13), (5, 6, 7, 5), (5, 6, 7, 4), (1, 3, 7, 1), (1, 1, 4, 1), (1, 3, 99, 1))
    why = refusal_of(lea, to_bench(bearings, outer, inner, ball))
    expect why != "" and why == refusal_of(lea, assemble(outer, inner, ball, bearings))
    expect counts(lea) == untouched
  })
}

test "of two members who take, or record, 20 of 30 at the same moment, just one succeeds"
    with scenarios {
  play(() => {
    (lea, members) = (three_bins(), [joined("ann"), joined("bo")])
    attempts = [to_bench(20), each(to_bench(20), assemble(1, 2, 3, 20))]
    simulate(only: [], () => {
      replies = tasks.map_index(2, i => members[i].post_call(attempts[i]))
      expect replies.count(reply => reply.status() == 200) == 1
      expect replies.count(reply => reply.contains("Nothing was taken.")) == 1
      expect counts(lea) == [10, 10, 640]
    })
  })
}

test "a job is saved whole and once, even if the server crashes or its disk fails" with scenarios {
  play(() => {
    lea = three_bins()
    same_call = lea.with_header("idempotency-key", "first-job")
    _ = simulate(() => same_call.post_call(to_bench(5)))
    expect counts(lea) == [30, 30, 800] or counts(lea) == [25, 25, 760]
    expect same_call.send(to_bench(5)) == 1 and counts(lea) == [25, 25, 760]
  })
}

// ## Finishing

fn batch_count(member: TestClient) -> Int { member.send(Server.batch_log.list(1, Query {})).total }

test "a finish gives back all that isn't in a good bearing or scrapped" with scenarios {
  play(() => {
    (lea, ann) = (three_bins(), joined("ann"))
    _ = ann.send(to_bench(20))
    expect ann.send(finishing(15, Pieces { outer: 2, inner: 1, ball: 11 })) == 1
    expect counts(lea) == [13, 14, 669] and lea.send(Server.overview.figures()).rescued == 15
    history = lea.send(Server.bins.sheet(1)).history.reversed()
    expect history.map(line => line.change) == [30, -20, 3]
    expect history.map(line => line.event) == [:counted, :taken(1), :returned(1)]
  })
}

test "a job is finished once, by its taker or a leader, with no more than it took" with scenarios {
  play(() => {
    (lea, ann, bo) = (three_bins(), joined("ann"), joined("bo"))
    _ = ann.send(to_bench(20))
    expect ann.send(finishing(21)) fails e
      and e.message == "This job took the pieces for only 20 bearings."
    expect ann.send(finishing(15, Pieces { outer: 6 })) fails e
      and e.message == "The good bearings leave only 5 outer rings."
    expect ann.send(finishing(15, Pieces { inner: 6 })) fails e
      and e.message == "The good bearings leave only 5 inner rings."
    expect ann.send(finishing(15, Pieces { ball: 41 })) fails e
      and e.message == "The good bearings leave only 40 balls."
    expect ann.send(finishing(20, Pieces { ball: Int.max_value() })) fails e and e.kind is :invalid
    expect bo.send(finishing(0)) fails e
      and e.message == "Only a leader can finish someone else's job."
    expect lea.send(finishing(0, job: 2)) fails e and e.kind is :not_found
    expect counts(lea) == [10, 10, 640]

    expect lea.send(finishing(0)) is none
    expect ann.send(finishing(20)) fails e and e.message == "That job has already been finished."
    expect counts(lea) == [30, 30, 800] and batch_count(lea) == 0
  })
}

test "of a taker and a leader who finish at the same moment, just one succeeds" with scenarios {
  play(() => {
    members = [three_bins(), joined("ann")]
    _ = members[1].send(to_bench(20))
    simulate(only: [], () => {
      replies = tasks.map_index(2, i => members[i].post_call(finishing(15 * i)))
      is_anns = replies[1].status() == 200
      expect replies[Int(is_anns)].status() == 200
        and replies[Int(not is_anns)].contains("already been finished")
      expect counts(members[0]) == (if is_anns { [15, 15, 680] } else { [30, 30, 800] })
      expect batch_count(members[0]) == Int(is_anns)
    })
  })
}

test "a finish is saved whole and once, even if the server crashes or its disk fails"
    with scenarios {
  play(() => {
    lea = three_bins()
    _ = lea.send(to_bench(20))
    same_call = lea.with_header("idempotency-key", "first-finish")
    _ = simulate(() => same_call.post_call(finishing(15)))
    expect counts(lea) == (if batch_count(lea) == 0 { [10, 10, 640] } else { [15, 15, 680] })
    expect same_call.send(finishing(15)) == 1 and counts(lea) == [15, 15, 680]
  })
}

test "pieces go back to a bin that has been recounted or given another size" with scenarios {
  play(() => {
    lea = three_bins()
    _ = lea.send(to_bench(20))
    recount_to(lea, 1, 9)
    resize(lea, 2, 25.985)
    _ = lea.send(finishing(15))
    expect counts(lea) == [14, 15, 680]
    expect lea.send(Server.batch_log.list(1, Query {})).rows[0].looseness == 15
  })
}

test "a stopped job makes no good bearing, and gives back the balls that it took" with scenarios {
  play(() => {
    lea = three_bins()
    _ = lea.send(to_bench(20))
    match each(0..3) {
      0 => resize(lea, 1, 42.02)
      1 => set_recipe(lea, Recipe { ..usual.recipe, tightest: 10.1 })
      else => set_recipe(lea, Recipe { ..usual.recipe, balls: each(7, 9) })
    }

    expect lea.send(finishing(1)) fails e and e.message.starts_with("Job 1 is stopped")
    expect lea.send(finishing(0, Pieces { outer: 4, ball: 150 })) == 1
    expect counts(lea) == [26, 30, 650]
    expect lea.send(Server.batch_range.of_bin(1)).batches.is_empty()
  })
}

test "a job whose bin has been moved makes no good bearing, and its scrap stays with its model"
    with scenarios {
  play(() => {
    lea = two_models()
    _ = lea.send(to_bench(20))
    lea.send(Server.bins.move_to(each(1, 2, 3), 2))
    expect lea.send(finishing(1)) fails e and e.message.starts_with("Job 1 is stopped")
    expect lea.send(finishing(0, Pieces { outer: 4 })) == 1
    expect [1, 2, 3].map(number => Int(lea.send(Server.bins.sheet(number)).bin.count))
      == [26, 30, 800]
    expect lea.send(Server.overview.figures()).models.map(card => card.scrapped) == [4, 0]
  })
}

test "of a move and a finish at the same moment, the finish only succeeds if it's first"
    with scenarios {
  play(() => {
    (lea, ann) = (two_models(), joined("ann"))
    _ = ann.send(to_bench(20))
    simulate(only: [], () => {
      replies = tasks.map_index(2, i => {
        if i == 0 { lea.post_call(Server.bins.move_to(1, 2)) } else { ann.post_call(finishing(15)) }
      })

      events = lea.send(Server.bins.sheet(1)).history.reversed().map(line => line.event)
      if replies[1].status() == 200 {
        expect events == [:counted, :taken(1), :returned(1), :moved(1, 2)]
      } else {
        expect events == [:counted, :taken(1), :moved(1, 2)] and replies[1].contains("is stopped")
      }
    })
  })
}

// ## Dates

test "rings that come back from a job bring their date" with scenarios {
  play(() => {
    lea = refilled_bin()
    (good, held): (GoodBearings, Str) = each((6, "6 since 2026-01-05"), (10, "2 since 2026-12-01"))
    _ = lea.send(finishing(good))
    expect first_bin(lea) == held
    _ = lea.send(Server.batches.undo(1))
    expect first_bin(lea) == "12 since 2026-01-05"
  })
}

test "a finish and its undo leave a date that has been corrected since the job was taken"
    with scenarios {
  play(() => {
    lea = refilled_bin()
    redate(lea, 1, "2026-11-01")
    good: GoodBearings = each(6, 10)
    _ = lea.send(finishing(good))
    expect first_bin(lea) == "{12 - good} since 2026-11-01"
    _ = lea.send(Server.batches.undo(1))
    expect first_bin(lea) == "12 since 2026-11-01"
  })
}

test "an empty bin takes the job's date, even a later one, and an earlier correction doesn't stop it"
    with scenarios {
  play(() => {
    lea = refilled_bin()
    redate(lea, 1, "2026-11-01")
    _ = lea.send(to_bench(2))
    lea.send(add_to(1, 42, 1, day("2026-02-01")))
    _ = lea.send(assemble(1, 2, 3, 1))
    _ = lea.send(finishing(0, job: 2))
    expect first_bin(lea) == "2 since 2026-11-01"
  })
}
