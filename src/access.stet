// Who may do what. Everyone who is signed in was invited to the circle, and may see all of its
// rows. An export that only a leader may call takes `Staff`, and every other test of the user is
// here.
import calls
import server/backend { User }
import ./roles { Role }
import ./state { Model, State }

pub fn is_leader(user: User) -> Bool { user.role >= Role.leader.rank() }

pub fn model(db: State, id: Int) -> Model {
  db.models.get(id) else fail calls.not_found("There's no such bearing model.")
}
