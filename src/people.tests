import tasks
import test_tabs
import server/scenarios { anonymous, checkpoint, wait }
import ./batches
import ./main { play }
import ./people
import ./plans
import ./reset
import ./helpers/shelves { count_in, stocked_shelf }
import ./helpers/users { id_of, invited, mailed_code, signed_in }
import ./helpers/work { assemble, counts }

test "an admin invites someone as a leader, demotes them, and disables them"
    with scenarios, test_tabs {
  play(() => {
    (office, since) = (signed_in("admin").open_tab("/account"), checkpoint())
    office.click("People")
    office.type("Their name", "ann")
    office.type("Their email", "ann@example.com")
    office.type("Their role", "leader")
    office.click("Invite")
    anonymous().send(Server.reset.set_password(mailed_code("ann", since), "a-password"))

    ann = signed_in("ann")
    expect ann.send(Server.people.list()).size == 2
    office.click("Make ann@example.com member")
    expect ann.send(Server.people.list()) fails e and e.kind is :forbidden
    office.click("Disable ann@example.com")
    expect ann.send(Server.people.list()) fails e and e.kind is :signed_out
  })
}

test "a leader can't give a role, or change their equals or an admin" with scenarios {
  play(() => {
    ((ann, _), _) = (invited("ann", :leader), invited("bo", :leader))
    inviting = Server.people.invite("cy", "cy@example.com", :leader)
    expect ann.send(inviting) fails e and e.kind is :forbidden
    for person in ann.send(Server.people.list()) {
      expect ann.send(Server.people.set_disabled(person.id, true)) fails e and e.kind is :forbidden
    }
  })
}

test "an admin can disable another, even the first, but not themselves" with scenarios {
  play(() => {
    ((ann, ann_id), first) = (invited("ann", :admin), signed_in("admin"))
    ann.send(Server.people.set_disabled(id_of(ann, "admin"), true))
    expect first.send(Server.people.list()) fails e and e.kind is :signed_out
    expect ann.send(Server.people.set_disabled(ann_id, true)) fails e and e.kind is :forbidden
  })
}

test "of two admins who remove each other at once, one is left" with scenarios {
  play(() => {
    ((ann, ann_id), first) = (invited("ann", :admin), signed_in("admin"))
    (targets, admins) = ([id_of(ann, "admin"), ann_id], [ann, first])
    is_demoting = each(true, false)
    simulate(only: [], () => {
      replies = tasks.map_index(2, i => {
        if is_demoting {
          admins[i].post_call(Server.people.set_role(targets[i], :member))
        } else {
          admins[i].post_call(Server.people.set_disabled(targets[i], true))
        }
      })

      expect replies.count(reply => reply.status() == 200) == 1
    })
  })
}

// The access test can't try this, since no row is any one member's.
test "someone who has left can't undo their batch, and their open plan stops following"
    with scenarios, test_tabs {
  play(() => {
    (lea, (ann, id)) = (stocked_shelf(), invited("ann"))
    number = ann.send(assemble(1, 3, 4, 5))
    tab = ann.open_tab("/models/1")
    _ = count_in(lea, :outer, 43.21, 7)
    wait(5s)
    expect tab.screen().contains("43.210")

    lea.send(Server.people.set_disabled(id, true))
    _ = count_in(lea, :outer, 45.67, 7)
    wait(1m)
    expect not tab.screen().contains("45.670")
    expect ann.send(Server.batches.undo(number)) fails e and e.kind is :signed_out
    expect ann.send(Server.plans.sheet(1)) fails e and e.kind is :signed_out
    expect counts(lea)[0] == 20
  })
}
