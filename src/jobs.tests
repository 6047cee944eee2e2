import calls { ExportCall }
import tasks
import server/scenarios { TestClient }
import ./account { joined }
import ./batches { assemble, untouched }
import ./bins { counts, recount_to, three_bins }
import ./main { play }
import ./models { set_recipe, usual }
import ./plans { stocked_shelf }

// Takes from the bins of `three_bins`, unless it's given others.
pub fn to_bench(
  bearings: Quantity,
  outer: Int = 1,
  inner: Int = 2,
  ball: Int = 3,
) -> ExportCall<Int> {
  Server.jobs.take_to_bench(1, Seen.of(usual.recipe), Work { outer, inner, ball, bearings })
}

// Returns the message that the call is refused with, or "".
fn refusal_of(member: TestClient, call: ExportCall<Int>) -> Text {
  _ = member.send(call) catch e { return "{e.message}" }
  ""
}

// ## Taking

test "a job's pieces leave their bins at once, so nobody else can have them" with scenarios {
  play(() => {
    (lea, ann, bo) = (three_bins(), joined("ann"), joined("bo"))
    recount_to(lea, 3, 240)
    expect ann.send(to_bench(20)) == 1 and counts(lea) == [10, 10, 80]
    expect lea.send(Server.plans.sheet(1)).bearings == 10
    line = lea.send(Server.bins.sheet(3)).history[0]
    expect line.event == :taken(1) and line.who == "ann" and line.change == -160

    why = "This needs 11 outer rings, but OR-1 now holds 10. Nothing was taken."
    expect bo.send(to_bench(11)) fails e and e.message == why
    expect bo.send(assemble(1, 2, 3, 11)) fails e and e.message == why
    expect counts(lea) == [10, 10, 80]
    expect bo.send(to_bench(10)) == 2 and counts(lea) == [0, 0, 0]
  })
}

test "a job is refused as its batch would be, and takes nothing" with scenarios {
  play(() => {
    lea = stocked_shelf()
    (outer, inner, ball, bearings): (Int, Int, Int, Quantity) =
      each((2, 3, 4, 13), (5, 6, 7, 5), (5, 6, 7, 4), (1, 3, 7, 1), (1, 1, 4, 1), (1, 3, 99, 1))
    why = refusal_of(lea, to_bench(bearings, outer, inner, ball))
    expect why != "" and why == refusal_of(lea, assemble(outer, inner, ball, bearings))
    expect counts(lea) == untouched
  })
}

test "a job doesn't take a number of balls that its member never saw" with scenarios {
  play(() => {
    lea = three_bins()
    set_recipe(lea, Recipe { ..usual.recipe, balls: 9 })
    expect lea.send(to_bench(1)) fails e and e.message.contains("The leader has changed")
    expect counts(lea) == [30, 30, 800]
  })
}

test "of two members who take, or record, 20 of 30 at the same moment, just one succeeds"
    with scenarios {
  play(() => {
    (lea, members) = (three_bins(), [joined("ann"), joined("bo")])
    attempts = [to_bench(20), each(to_bench(20), assemble(1, 2, 3, 20))]
    simulate(only: [], () => {
      replies = tasks.map_index(2, i => members[i].post_call(attempts[i]))
      expect replies.count(reply => reply.status() == 200) == 1
      expect replies.count(reply => reply.contains("Nothing was taken.")) == 1
      expect counts(lea) == [10, 10, 640]
    })
  })
}

test "a job is saved whole and once, even if the server crashes or its disk fails" with scenarios {
  play(() => {
    lea = three_bins()
    same_call = lea.with_header("idempotency-key", "first-job")
    _ = simulate(() => same_call.post_call(to_bench(5)))
    expect counts(lea) == [30, 30, 800] or counts(lea) == [25, 25, 760]
    expect same_call.send(to_bench(5)) == 1 and counts(lea) == [25, 25, 760]
  })
}
