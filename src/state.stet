// What the server saves, and the rules that every change has to follow. Rows are held in memory,
// and each change is synced to a log on disk before the reply is sent.
import server/members
import server/saved_state
import server/store
import ../share/fit { Recipe }
import ./roles { Role }

// A form shows the message that follows each `where`.
pub type UserName = Text
  where not it.is_blank() and it.char_count() <= 100, "Enter a name of up to 100 characters."

pub type ModelName = Text
  where not it.is_blank() and it.char_count() <= 60, "Enter a name of up to 60 characters."

// A kind of bearing, such as a 6204. Rings and balls only combine within one model.
pub data Model { name: ModelName, recipe: Recipe, is_archived: Bool = false }

// The whole circle may see all of these rows.
pub type State {
  // By user id. Show these to others, and not email addresses.
  pub names: store.Table<Text, UserName> = store.Table(),
  pub models: store.Table<Int, Model> = store.Table(),  // numbered from 1
}

pub State is store.Tables

pub const database = saved_state.Database<State>.new()

// Users sign in with an email address that they've shown is theirs. Their session is in a cookie.
pub const store_options: saved_state.Options = saved_state.Options {
  members: members.Options {
    token_transport: :cookie,
    names: :confirmed_emails,
    top_role: Role.admin.rank(),  // so that an admin who leaves can be removed by another
  },
}

pub State is saved_state.Stored {
  keeps_members = true
  keeps_jobs = true
  staff_role = Role.leader.rank()  // The lowest rank for an export that takes `Staff`.

  // This runs after every change. If a rule is broken, nothing is saved.
  fn rules(before: State, after: State, edit tx: saved_state.Tx) {
    // A new table won't compile until it's listed here.
    State { names, models } = after
    is_leader = tx.role >= Role.leader.rank()

    only_own_name = names.all_changes(before.names, (member_id, _, _) => member_id == tx.user_id)
    tx.guard_rule("only a leader can set someone else's name", only_own_name or is_leader)

    leader_sets_models =
      models.all_changes(before.models, (_, _, model) => is_leader and model is not none)
    kept_leader_sets_models =
      tx.keeps_rule("only a leader sets a model, and none is removed", leader_sets_models)
    proved require kept_leader_sets_models
  }
}
