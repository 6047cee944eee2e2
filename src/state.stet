// What the server saves, and the rules that every change has to follow. Rows are held in memory,
// and each change is synced to a log on disk before the reply is sent.
import server/members
import server/saved_state
import server/store
import ./batch_rules
import ./roles { Role }
import ./rows { Batch, BatchIndexes, BinIndexes, Entry, Model, SavedBin, Stamp, UserName }

// The whole circle may see all of these rows.
pub type State {
  // By user id. Show these to others, and not email addresses.
  pub names: store.Table<Text, UserName> = store.Table(),
  pub models: store.Table<Int, Model> = store.Table(),  // numbered from 1
  pub batches: store.Table<Int, Batch, store.InMemory, BatchIndexes> = store.Table(),  // likewise
  pub bins: store.Table<Int, SavedBin, store.InMemory, BinIndexes> = store.Table(),  // likewise

  // By bin, and then by an id that sorts in the order of time.
  pub history: store.Table<(Int, Text), Entry> = store.Table(),
}

pub State is store.Tables

pub const database = saved_state.Database<State>.new()

// Users sign in with an email address that they've shown is theirs. Their session is in a cookie.
pub const store_options: saved_state.Options = saved_state.Options {
  members: members.Options {
    token_transport: :cookie,
    names: :confirmed_emails,
    top_role: Role.admin.rank(),  // so that an admin who leaves can be removed by another
  },
}

pub State is saved_state.Stored {
  keeps_members = true
  keeps_jobs = true
  staff_role = Role.leader.rank()  // The lowest rank for an export that takes `Staff`.

  // This runs after every change. If a rule is broken, nothing is saved.
  fn rules(before: State, after: State, edit tx: saved_state.Tx) {
    // A new table won't compile until it's listed here.
    State { names, models, batches: _, bins, history } = after
    is_leader = tx.role >= Role.leader.rank()

    only_own_name = names.all_changes(before.names, (member_id, _, _) => member_id == tx.user_id)
    tx.guard_rule("only a leader can set someone else's name", only_own_name or is_leader)

    leader_sets_models =
      models.all_changes(before.models, (_, _, model) => is_leader and model is not none)
    kept_leader_sets_models =
      tx.keeps_rule("only a leader sets a model, and none is removed", leader_sets_models)
    proved require kept_leader_sets_models

    bins_stay = bins.all_changes(before.bins, (_, old_bin, new_bin) => {
      was = old_bin else return true
      new_bin is some(bin) and bin.model_id == was.model_id and bin.part == was.part
    })

    kept_bins_stay = tx.keeps_rule("a bin keeps its model and its part", bins_stay)
    proved require kept_bins_stay

    history_grows = history.all_changes(before.history, (_, old_entry, new_entry) => {
      old_entry is none and new_entry is some(entry) and entry.stamp.user_id == tx.user_id
    })

    kept_history_grows = tx.keeps_rule("history is only added to, in one's own name", history_grows)
    proved require kept_history_grows

    kept_batches_are_sound = tx.keeps_rule(
      "a batch is in range, in one's own name, and takes its rings and balls together",
      batch_rules.new_ones_are_sound(before, after, tx),
    )
    proved require kept_batches_are_sound

    kept_only_undone = tx.keeps_rule(
      "a batch only changes by being undone, once, by its recorder or a leader",
      batch_rules.old_ones_are_only_undone(before, after, tx, is_leader),
    )
    proved require kept_only_undone

    kept_nothing_else = tx.keeps_rule(
      "a batch changes its three bins' counts, and nothing else",
      batch_rules.touch_nothing_else(before, after),
    )
    proved require kept_nothing_else

    kept_lines_have_batches = tx.keeps_rule(
      "pieces are only used by a batch that's recorded, and only given back by undoing it",
      batch_rules.lines_have_batches(before, after),
    )
    proved require kept_lines_have_batches
  }

  // A new release also tests this on all the rows that it starts with.
  fn invariants(before: State, after: State, edit checks: saved_state.Checks) {
    counts_add_up = after.history.totals_match(
      before.history,
      key: entry => entry.bin,
      amount: entry => entry.change,
      totals: after.bins,
      totals_before: before.bins,
      total: bin => bin.count,
    )
    kept_counts_add_up = checks.keeps_rule("a bin's count is the sum of its history", counts_add_up)
    proved require kept_counts_add_up
  }
}
