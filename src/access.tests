import server/access_test { Customer }
import server/scenarios { Reply, TestClient, anonymous, checkpoint }
import server/two_worlds
import ./batches
import ./main { play }
import ./people
import ./reset
import ./helpers/shelves { stocked_shelf }
import ./helpers/users { invited, joined, mailed_code, signed_in }
import ./helpers/work { assemble, finishing, to_bench }

// This fails if a user can see or change what's another's, or use what's only for leaders. It
// finds each export by itself. The circle shares its models, bins and work, so those are listed.
test "each route keeps users apart" with scenarios {
  set_time_limit(5m)
  access_test.run(play, set_up_users, [
    :shared("/_calls/account/join"),
    :shared("/_calls/reset/*"),
    :shared("/_calls/batch_log/*"),
    :shared("/_calls/batch_range/*"),
    :shared("/_calls/batches/*"),
    :shared("/_calls/bench/*"),
    :shared("/_calls/bins/*"),
    :shared("/_calls/jobs/*"),
    :shared("/_calls/models/*"),
    :shared("/_calls/overview/*"),
    :shared("/_calls/plans/*"),
  ])
}

// The test above lets a `:shared` route send anything. This one plays a scene twice, changing only
// a secret, and fails if any route then sends an outsider something different.
test "only a leader can tell what a member's email address is" with scenarios {
  set_time_limit(5m)
  two_worlds.run(play, worlds => {
    (admin, (bo, _)) = (signed_in("admin"), invited("bo"))
    _ = worlds.secretly_either(
      owner: admin,
      outsiders: [bo, anonymous()],
      () => admin.post_call(Server.people.invite("Ann", "ann@example.com", :member)),
      () => admin.post_call(Server.people.invite("Ann", "amy@example.com", :member)),
    )
  })
}

// The histories and the lists of jobs and batches say who did what, so this member is in them all.
test "a member's work doesn't give away their email address" with scenarios {
  set_time_limit(5m)

  // Everyone in a scene has the same password, so Bo could sign in as Ann. The test above tries
  // that route with an address whose password he doesn't have.
  two_worlds.run(
    play,
    worlds => {
      (lea, (bo, _)) = (stocked_shelf(), invited("bo"))
      _ = worlds.secretly_either(
        owner: lea,
        outsiders: [bo],
        () => work_as_ann(lea, mailbox: "ann"),
        () => work_as_ann(lea, mailbox: "amy"),
      )
    },
    except: ["POST /_calls/account/sign_in"],
  )
}

fn work_as_ann(leader: TestClient, mailbox: Str) -> Reply {
  since = checkpoint()
  leader.send(Server.people.invite("Ann", "{mailbox}@example.com", :member))
  anonymous().send(Server.reset.set_password(mailed_code(mailbox, since), "a-password"))
  ann = signed_in(mailbox)
  _ = (ann.send(to_bench(2, inner: 3, ball: 4)), ann.send(to_bench(2, inner: 3, ball: 4)))
  _ = ann.send(finishing(1))
  ann.post_call(Server.batches.undo(ann.send(assemble(1, 3, 4, 5))))
}

test "a visitor can't tell what the circle has counted or made" with scenarios {
  set_time_limit(5m)
  two_worlds.run(play, worlds => {
    lea = stocked_shelf()
    _ = worlds.secretly(
      owner: lea,
      outsiders: [anonymous()],
      () => lea.post_call(assemble(1, 3, 4, 5)),
    )
  })
}

// This is refused even if a later export says `by anyone`, and is in a file that's `:shared`.
const only_for_members = """
  /_calls/* except /_calls/account/join /_calls/account/sign_in /_calls/reset/* /_calls/sign_out
  """

// List what a lower role may use after `except`, so that a route that's added later is refused too.
const only_for_admins = """
  /_calls/people/* except /_calls/people/list /_calls/people/invite /_calls/people/withdraw
  /_calls/people/set_disabled
  """

// This is called for each of two users, on one server. If the test can't make an export work, it
// prints a line to add here, and a release waits for that.
fn set_up_users(name: Str) -> Customer {
  (user, signed_out, admin) = (joined(name), joined("old-{name}"), signed_in("admin"))
  expect signed_out.post("/_calls/sign_out", "").status() == 204
  ((clerk, _), (leaver, leaver_id)) =
    (invited("clerk-{name}", :leader), invited("left-{name}", :leader))
  Customer {
    people: [user],
    staff: [copy admin, copy clerk],  // They may see every user's data.
    staff_only: [
      "/_calls/people/*", "/_calls/models/add", "/_calls/models/change", "/_calls/sample/*",
    ],
    refused: [
      (signed_out, only_for_members),
      (anonymous(), only_for_members),
      (clerk, only_for_admins),
    ],
    leavers: [(leaver, admin.new_call(Server.people.set_disabled(leaver_id, true)))],
  }
}
