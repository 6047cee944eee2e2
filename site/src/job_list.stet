// The jobs that are at the bench.
import fields
import locale
import extra/data_table
import ../../src/bench { OpenJob }
import ./finish_dialog { FinishDialog }
import ./parts { BinTags }

data JobRow { job: OpenJob }

JobRow is fields.Fields

// The list is left out while there are no jobs.
pub view JobList(jobs: List<OpenJob>, names_models: Bool = false) {
  var finishing: OpenJob? = none
  live columns = [
    data_table.column("job", "Job", cell_class: "wrap", has_data: false),
    data_table.column("who", "Taken by", cell_class: "wrap", has_data: false),
    data_table.column("bins", "From", has_data: false),
    data_table.column("bearings", "Bearings", numeric: true, has_data: false),
    data_table.actions_column("Finish", width: 96),
  ]
  live table =
    data_table.table(jobs.map(job => JobRow { job }), row => "{row.job.number}", @columns)

  if not jobs.is_empty() {
    <section class="jobs">
      <h2>"At the bench"</h2>
      <data_table.Table table={@table} label="Jobs at the bench">
        view cell(row, field) {
          job = row.job
          match field {
            "job" => {
              <div class="two-lines">
                <strong>"Job {job.number}"</strong>
                if names_models { <a href="/models/{job.model_id}">{job.model_name}</a> }
                if job.why_stopped is some(reason) {
                  <small class="danger">"Stopped. {reason}"</small>
                }
              </div>
            }
            "who" => {
              <div class="two-lines">
                <span>{job.who}</span>
                <small class="muted">"Since {locale.date_time(job.at)}"</small>
              </div>
            }
            "bins" => <BinTags outer={job.outer} inner={job.inner} ball={job.ball}/>
            "actions" => {
              if job.may_finish {
                <button
                  class="screen-only"
                  aria-label="Finish job {job.number}"
                  on.click={@finishing = job}
                >
                  "Finish"
                </button>
              }
            }
            else => "{job.bearings.with_commas()}"
          }
        }
      </data_table.Table>
      if @table.page_count > 1 { <data_table.Footer table={@table}/> }
    </section>
  }

  // The form stays if someone else finishes its job, so that its member is told why theirs is
  // refused.
  if @finishing is some(opened) {
    <FinishDialog
      key={opened.number}
      job={jobs.first_where(it => it.number == opened.number) else opened}
      on.close={@finishing = none}
    />
  }
}
