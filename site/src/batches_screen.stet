// The batches that have been assembled for a model.
import fields
import locale
import extra/data_table { Query }
import widgets/dialog
import widgets/toasts
import ../../share/fit { Part }
import ../../share/pieces { Pieces }
import ../../share/wording { microns }
import ../../src/batch_log { ListedBatch }
import ../../src/batches
import ./gauge { Gauge }
import ./model_frame { ModelFrame }
import ./parts { BinTags }

data BatchRow { batch: ListedBatch }

BatchRow is fields.Fields

view BatchesScreen(
  id: Int,
  edit search: Text = "",
  edit page: Int = 1,
  edit page_size: Int = 25,
) at "/models/{id}/batches" in ModelFrame {
  live query = Query { search: @search, page: @page, page_size: @page_size }
  live found =
    await Server.batch_log.list(id, Query { search: @search, page: @page, page_size: @page_size })
  live columns = [
    data_table.column("batch", "Batch", cell_class: "wrap", has_data: false),
    data_table.column("bins", "From", has_data: false),
    data_table.column("looseness", "Looseness", has_data: false),
    data_table.column("who", "Recorded by", cell_class: "wrap", has_data: false),
    data_table.column("bearings", "Bearings", numeric: true, has_data: false),
    data_table.actions_column("Undo", width: 96),
  ]
  live table = data_table.table(
    @found.rows.map(batch => BatchRow { batch }),
    row => "{row.batch.number}",
    @columns,
    @query,
    server_total: @found.total,
    is_loading: @found.query != @query,
    on.query: (@search, @page, @page_size) = (value.search, value.page, value.page_size),
  )

  <data_table.Search table={@table} label="Person, bin or note"/>
  <data_table.Table table={@table} label="Batches" empty="No batch has been recorded yet.">
    view cell(row, field) { <BatchCell batch={row.batch} field={field}/> }
  </data_table.Table>
  <data_table.Footer table={@table}/>
}

view BatchCell(batch: ListedBatch, field: Str) {
  match field {
    "batch" => {
      <div class="two-lines">
        <strong>"Batch {batch.number}"</strong>
        if batch.job is some(job) {
          <small class="muted">"Job {job.number}, taken by {job.taker}"</small>
        }
        if not batch.scrap.is_empty() { <small>"Scrapped {in_words(batch.scrap)}"</small> }
        if batch.undone_by is some(name) {
          <small class="undone warning">"Undone by {name}"</small>
        }
        if batch.out_of_range_at is not none { <small class="danger">"Out of range"</small> }
        if not batch.note.is_blank() { <small class="muted">{batch.note}</small> }
      </div>
    }
    "bins" => <BinTags outer={batch.outer} inner={batch.inner} ball={batch.ball}/>
    "looseness" => {
      if batch.out_of_range_at is some(present) {
        <div class="two-lines looseness">
          <span class="danger"><Gauge recipe={batch.recipe} looseness={present}/>" now"</span>
          <small class="muted">"{microns(batch.looseness)} µm recorded"</small>
        </div>
      } else if batch.bearings == 0 {
        // Scrap alone needn't be in range, so it gets no gauge to judge it by.
        <span class="muted">"{microns(batch.looseness)} µm"</span>
      } else {
        <Gauge recipe={batch.recipe} looseness={batch.looseness}/>
      }
    }
    "who" => {
      <div class="two-lines">
        <span>{batch.who}</span>
        <small class="muted">{locale.date_time(batch.at)}</small>
      </div>
    }
    "actions" => {
      if batch.may_undo { <UndoButton batch={batch}/> }
    }
    _ if batch.undone_by is not none => <del>{batch.bearings.with_commas()}</del>
    else => "{batch.bearings.with_commas()}"
  }
}

fn in_words(scrap: Pieces) -> Text {
  parts = Part.all.filter(part => scrap.of_part(part) > 0)
  locale.list(parts.map(part => scrap.of_part(part).with_noun(part.noun, part.plural)))
}

view UndoButton(batch: ListedBatch) {
  fn undo() {
    number = batch.number
    left_out = await Server.batches.left_out_of_undo(number)
    job_stays = if batch.job is some(job) { " Job {job.number} stays finished." } else { "" }
    is_sure = await dialog.confirm(
      "Undo batch {number}?",
      detail: "This is for a batch that was recorded by mistake. {what_goes_back(batch, left_out)}{job_stays}",
      accept: "Undo batch",
      is_destructive: true,
    )
    if not is_sure { return }
    unchanged = await Server.batches.undo(number)
    if unchanged.is_empty() {
      toasts.show("Batch {number} is undone.", kind: :success)
    } else {
      toasts.show(
        "Batch {number} is undone. Nothing was added to {bins_to_recount(unchanged)}",
        kind: :warning,
        duration: 0s,
      )
    }
  }

  <button class="ghost" aria-label="Undo batch {batch.number}" on.click={await undo()}>
    "Undo"
  </button>
}

fn what_goes_back(batch: ListedBatch, left_out: [Text]) -> Text {
  made = batch.bearings.with_noun("bearing", "bearings")
  has_scrap = not batch.scrap.is_empty()
  if left_out.is_empty() {
    if batch.bearings == 0 { return "The scrap goes back to its bins." }
    scrap = if has_scrap { ", and so does the scrap" } else { "" }
    return "The rings and balls for {made} go back to their bins{scrap}."
  }

  warning = "Nothing will be added to {bins_to_recount(left_out)}"
  drawn_on = Part.all.count(part => batch.bearings > 0 or batch.scrap.of_part(part) > 0)
  if left_out.size == drawn_on { return warning }
  if has_scrap {
    return "{warning} The rest of the pieces go back, including any that were scrapped."
  }

  "{warning} The rest of the pieces for {made} go back."
}

// A replacement takes its pieces from these bins again, which leaves their counts short.
fn bins_to_recount(labels: [Text]) -> Text {
  them = if labels.size == 1 { "it" } else { "them" }
  "{locale.list(labels)}, because of a later recount. Recount {them} after recording any replacement batch."
}
