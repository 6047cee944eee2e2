// One bin: what it holds, and everything that has happened to it.
import fields
import icons { Icon }
import locale
import extra/data_table
import ../../share/history { Event, ScreenId }
import ../../share/late_saves { Visit }
import ../../share/wording { mm }
import ../../src/bins { HistoryLine }
import ../../src/models
import ./bin_dialogs { CorrectDialog, MoveDialog, RecountDialog, TopUpDialog }
import ./layout { Shell }
import ./parts { Stat }
import ./stopping { line_to_know, stop_once }

type Task = top_up | recount | correct | move

view BinScreen(number: Int) at "/bins/{number}" in Shell {
  live sheet = await Server.bins.sheet(number)
  live all_models = await Server.models.list()
  live bin = @sheet.bin
  var open: Task? = none

  // This is drawn in a task, since the server can't render a screen whose vars start at random.
  var screen: ScreenId = 0
  task draw_id { @screen = Random.below(1 << 50) }

  var opened_at = @sheet.history[0].id
  live opened = Visit { number, last_line: @opened_at, screen: @screen }
  live later = @sheet.history.filter(line => line.id > @opened_at)
  live top_up_stop = stop_once(line_to_know(@opened, @later, :top_up))
  live recount_stop = stop_once(line_to_know(@opened, @later, :recount))

  <title>"Bin {@bin.label()}"</title>
  <a class="back" href="/models/{@sheet.model_id}/bins">
    <Icon name={icons.arrow_left}/>"Bins of {@sheet.model_name}"
  </a>
  <header>
    <h1><span class="tag part-{@bin.part.name}">{@bin.label()}</span>" {@bin.part.title}s"</h1>
    <div class="row">
      if @all_models.size > 1 {
        <button on.click={@open = :move}>"Move to another model"</button>
      }
      <button on.click={@open = :correct}>"Correct details"</button>
      <button on.click={@open = :recount}>"Recount"</button>
      <button class="primary" on.click={@open = :top_up}>"Add pieces"</button>
    </div>
  </header>
  <dl class="stats">
    <Stat label="Holds" figure={@bin.count.with_commas()}/>
    <Stat label="At the bench" figure={@sheet.at_bench.with_commas()}/>
    <Stat label="Size" figure="{mm(@bin.size)} mm"/>
    <Stat label="Left over since" figure={locale.date(@bin.since)}/>
    if not @bin.place.is_blank() { <Stat label="Place" figure={@bin.place}/> }
  </dl>
  <section>
    <h2>"History"</h2>
    <HistoryTable lines={@sheet.history}/>
  </section>
  match @open {
    some(:top_up) => <TopUpDialog
      bin={@bin}
      screen={@screen}
      stop={@top_up_stop}
      on.close={@open = none}
    />
    some(:recount) => <RecountDialog
      sheet={@sheet}
      screen={@screen}
      stop={@recount_stop}
      on.close={@open = none}
    />
    some(:correct) => <CorrectDialog sheet={@sheet} screen={@screen} on.close={@open = none}/>
    some(:move) => <MoveDialog sheet={@sheet} models={@all_models} on.close={@open = none}/>
    none => {}
  }
}

fn describe(event: Event) -> Text {
  match event {
    :counted => "Counted in"
    :recounted => "Recounted"
    :remeasured(was) => "Size corrected from {mm(was)} mm"
    :redated(was, now) => "Date corrected from {locale.date(was)} to {locale.date(now)}"
    :used(batch) => "Used in batch {batch}"
    :undone(batch) => "Batch {batch} undone"
    :taken(job) => "Taken for job {job}"
    :returned(job) => "Back from job {job}"
    :moved(_, _) => "Moved to another model"
  }
}

data HistoryRow {
  id: Text,
  what: Text,
  remark: Text,
  who: Text,
  at: Moment,
  change: Int,
  held: Int,
}

HistoryRow is fields.Fields

view HistoryTable(lines: List<HistoryLine>) {
  live rows = lines.map(line => {
    HistoryLine { id, at, who, event, remark, change, held, .. } = line
    HistoryRow { id, what: describe(event), remark, who, at, change, held }
  })

  live columns = [
    data_table.column("what", "What", sortable: false, cell_class: "wrap"),
    data_table.column("who", "Who", sortable: false),
    data_table.column("at", "When", sortable: false),
    data_table.column("change", "Change", sortable: false),
    data_table.column("held", "Then held", sortable: false),
  ]
  live table = data_table.table(@rows, row => row.id, @columns)

  <data_table.Table table={@table} label="History">
    view cell(row, field) {
      match field {
        "what" if not row.remark.is_blank() => {
          <div class="two-lines">
            <span>{row.what}</span><small class="muted">{row.remark}</small>
          </div>
        }
        "change" if row.change > 0 => "+{row.change.with_commas()}"
        "change" => "{row.change.with_commas()}"
        "at" => "{locale.date_time(row.at)}"
        "held" => "{row.held.with_commas()}"
        else => "{@table.cell_text(row, field)}"
      }
    }
  </data_table.Table>
  if @table.page_count > 1 { <data_table.Footer table={@table}/> }
}
