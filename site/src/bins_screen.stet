// A model's bins, and the form for counting a new one.
import fields
import locale
import time
import extra/data_table { DataTable }
import ../../share/fit { Bin, Part }
import ../../share/wording { mm }
import ../../src/bins { NewBin }
import ./layout { Field }
import ./model_frame { ModelFrame }
import ./parts { BinTag, today }

view BinsScreen(id: Int, edit show_empty: Bool = false) at "/models/{id}/bins" in ModelFrame {
  live all_bins = await Server.bins.list(id)

  <NewBinForm model_id={id}/>
  <section>
    <hgroup>
      <h2>"On the shelf"</h2>
      <p>"Open a bin to add to it, recount it or see its history."</p>
    </hgroup>
    <BinTable bins={@all_bins} show_empty={edit @show_empty}/>
  </section>
}

// People count one tray after another, so the part, the day and the place stay filled in.
view NewBinForm(model_id: Int) {
  var part = Part.outer
  var since: time.Date? = today()
  var place = ""
  var added: Bin? = none

  <form
    class="card count-form"
    on.submit={
      @added = await Server.bins.add(model_id, form)
      form.reset()
      Window.focus("new-size")
    }
  >
    <h2>"Count a new bin"</h2>
    <div class="field-row">
      <label>
        "Kind of part"
        <select name="part" value={edit @part}>
          for choice in Part.all { <option value={choice.name}>{choice.title}</option> }
        </select>
      </label>
      <Field
        label={if @part is :ball { "Ball width (mm)" } else { "Track size (mm)" }}
        id="new-size"
        name="size"
        inputmode="decimal"
        autocomplete="off"
        required
      />
      <Field label="How many" name="count" inputmode="numeric" autocomplete="off" required/>
      <Field label="Left over since" name="since" type="date" value={edit @since} required/>
      <Field label="Place (optional)" name="place" value={edit @place} placeholder="Rack A2"/>
      <button class="primary beside-fields">"Add bin"</button>
    </div>
    <p role="status" class="success">
      if @added is some(added) {
        "Write {added.label()} on the bin of {mm(added.size)} mm {added.part.plural}."
      }
    </p>
  </form>
}

data BinRow { label: Text, part_title: Text, bin: Bin }

BinRow is fields.Fields

view BinTable(bins: List<Bin>, edit show_empty: Bool) {
  live rows = bins
    .filter(bin => @show_empty or bin.count > 0)
    .sorted_by(bin => (Int(bin.part), bin.size))
    .map(bin => BinRow { label: bin.label(), part_title: bin.part.title, bin })
  live columns = [
    data_table.column("label", "Bin"),
    data_table.column("part_title", "Part", filter: true, cell_class: "card-top"),
    data_table.column("bin.size", "Size (mm)"),
    data_table.column("bin.count", "Holds"),
    data_table.column("bin.since", "Left over since"),
    data_table.column("bin.place", "Place", cell_class: "wrap"),
  ]
  live table = data_table.table(@rows, row => row.label, @columns)

  <DataTable table={@table} label="Bins" empty="No bin has anything in it. Count one above.">
    view cell(row, field) {
      match field {
        "label" => <BinTag part={row.bin.part} number={row.bin.number} class="row-link"/>
        "bin.size" => "{mm(row.bin.size)}"
        "bin.count" => "{row.bin.count.with_commas()}"
        "bin.since" => "{locale.date(row.bin.since)}"
        else => "{@table.cell_text(row, field)}"
      }
    }
    view filters() {
      <label><input type="checkbox" checked={edit @show_empty}/> "Show empty bins"</label>
    }
  </DataTable>
}
