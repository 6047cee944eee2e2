// What the server saves, and the rules that every change has to follow. Rows are held in memory,
// and each change is synced to a log on disk before the reply is sent.
import server/members
import server/saved_state
import server/store
import ./batch_rules
import ./bin_rules
import ./job_rules
import ./roles { Role }
import ./rows { Batch, BatchIndexes, BinIndexes, Entry, Job, JobIndexes, Model, SavedBin, UserName }

// The whole circle may see all of these rows.
pub type State {
  // By user id. Show these to others, and not email addresses.
  pub names: store.Table<Text, UserName> = store.Table(),
  pub models: store.Table<Int, Model> = store.Table(),  // numbered from 1
  pub batches: store.Table<Int, Batch, store.InMemory, BatchIndexes> = store.Table(),  // likewise
  pub bins: store.Table<Int, SavedBin, store.InMemory, BinIndexes> = store.Table(),  // likewise
  pub jobs: store.Table<Int, Job, store.InMemory, JobIndexes> = store.Table(),  // likewise

  // By bin, and then by an id that sorts in the order of time.
  pub history: store.Table<(Int, Text), Entry> = store.Table(),
}

pub State is store.Tables

pub const database = saved_state.Database<State>.new()

// Users sign in with an email address that they've shown is theirs. Their session is in a cookie.
pub const store_options: saved_state.Options = saved_state.Options {
  members: members.Options {
    token_transport: :cookie,
    names: :confirmed_emails,
    top_role: Role.admin.rank(),  // so that an admin who leaves can be removed by another
  },
}

pub State is saved_state.Stored {
  keeps_members = true
  keeps_jobs = true
  staff_role = Role.leader.rank()  // The lowest rank for an export that takes `Staff`.

  // This runs after every change. If a rule is broken, nothing is saved.
  fn rules(before: State, after: State, edit tx: saved_state.Tx) {
    // A new table won't compile until it's listed here.
    State { names, models, batches: _, bins: _, jobs: _, history: _ } = after
    is_leader = tx.role >= Role.leader.rank()

    only_own_name = names.all_changes(before.names, (member_id, _, _) => member_id == tx.user_id)
    tx.guard_rule("only a leader can set someone else's name", only_own_name or is_leader)

    leader_sets_models =
      models.all_changes(before.models, (_, _, model) => is_leader and model is not none)
    kept_leader_sets_models =
      tx.keeps_rule("only a leader sets a model, and none is removed", leader_sets_models)
    proved require kept_leader_sets_models

    // An open plan goes by the revision, to stop a late job or batch.
    counts_recipes = models.all_changes(before.models, (_, old_model, new_model) => {
      (some(was), some(model)) = (old_model, new_model) else return true
      if model.recipe == was.recipe {
        model.revision == was.revision
      } else {
        model.revision > was.revision
      }
    })

    kept_counts_recipes =
      tx.keeps_rule("a model's revision goes up just when its recipe changes", counts_recipes)
    proved require kept_counts_recipes

    kept_bins_stay = tx.keeps_rule(
      "a bin keeps its part, and its model is one that exists",
      bin_rules.have_a_model_and_keep_their_part(before, after),
    )
    proved require kept_bins_stay

    kept_dates = tx.keeps_rule(
      "no bin is dated later than today",
      bin_rules.are_not_from_the_future(before, after, tx),
    )
    proved require kept_dates

    kept_history_grows = tx.keeps_rule(
      "history is only added to, in one's own name",
      bin_rules.history_only_grows(before, after, tx),
    )
    proved require kept_history_grows

    kept_lines_are_true =
      tx.keeps_rule("a line of history does what it says", bin_rules.lines_are_true(before, after))
    proved require kept_lines_are_true

    kept_marks = tx.keeps_rule(
      "only a recount marks a bin as recounted",
      bin_rules.are_marked_only_by_recounts(before, after),
    )
    proved require kept_marks

    kept_date_marks = tx.keeps_rule(
      "only a corrected date marks a bin as redated",
      bin_rules.are_marked_only_by_new_dates(before, after),
    )
    proved require kept_date_marks

    kept_sizes = tx.keeps_rule(
      "a bin's size only changes with a line in its history",
      bin_rules.are_resized_only_with_a_line(before, after),
    )
    proved require kept_sizes

    kept_ages = tx.keeps_rule(
      "a bin's date only changes with a line in its history",
      bin_rules.are_redated_only_with_a_line(before, after),
    )
    proved require kept_ages

    kept_models = tx.keeps_rule(
      "a bin's model only changes with a line in its history",
      bin_rules.are_moved_only_with_a_line(before, after),
    )
    proved require kept_models

    kept_only_moved = tx.keeps_rule(
      "a move changes one bin's model, and nothing else",
      bin_rules.moves_touch_nothing_else(before, after),
    )
    proved require kept_only_moved

    kept_batches_are_sound = tx.keeps_rule(
      "a batch is in range, in one's own name, and takes its rings and balls together",
      batch_rules.new_ones_are_sound(before, after, tx),
    )
    proved require kept_batches_are_sound

    kept_only_undone = tx.keeps_rule(
      "a batch only changes by being undone, once, by a leader or the one whose work it all is",
      batch_rules.old_ones_are_only_undone(before, after, tx, is_leader),
    )
    proved require kept_only_undone

    kept_nothing_else = tx.keeps_rule(
      "a batch changes its three bins' counts, its undo their dates too, and nothing else",
      batch_rules.touch_nothing_else(before, after),
    )
    proved require kept_nothing_else

    kept_lines_have_batches = tx.keeps_rule(
      "pieces are only used by a batch that's recorded, and only given back by undoing it",
      batch_rules.lines_have_batches(before, after),
    )
    proved require kept_lines_have_batches

    kept_jobs_are_sound = tx.keeps_rule(
      "a job is in range, in one's own name, and takes its rings and balls together",
      job_rules.new_ones_are_sound(before, after, tx),
    )
    proved require kept_jobs_are_sound

    kept_only_finished = tx.keeps_rule(
      "a job only changes by being finished, once, by its taker or a leader",
      job_rules.old_ones_are_only_finished(before, after, tx, is_leader),
    )
    proved require kept_only_finished

    kept_every_piece = tx.keeps_rule(
      "each piece of a finished job is in a good bearing, scrapped, or back in its bin",
      job_rules.finishes_account_for_every_piece(before, after, tx),
    )
    proved require kept_every_piece

    kept_jobs_touch_nothing_else = tx.keeps_rule(
      "a job changes its three bins' counts, its finish their dates too, and nothing else",
      job_rules.touch_nothing_else(before, after),
    )
    proved require kept_jobs_touch_nothing_else

    kept_lines_have_jobs = tx.keeps_rule(
      "pieces only go to the bench with a new job, and only come back by finishing it",
      job_rules.lines_have_jobs(before, after),
    )
    proved require kept_lines_have_jobs
  }

  // A new release also tests this on all the rows that it starts with.
  fn invariants(before: State, after: State, edit checks: saved_state.Checks) {
    counts_add_up = after.history.totals_match(
      before.history,
      key: entry => entry.bin,
      amount: entry => entry.change,
      totals: after.bins,
      totals_before: before.bins,
      total: bin => bin.count,
    )
    kept_counts_add_up = checks.keeps_rule("a bin's count is the sum of its history", counts_add_up)
    proved require kept_counts_add_up
  }
}
