// A model's plan: what to assemble, and which rings have no partner.
import fields
import icons { Icon }
import extra/data_table
import ../../share/fit { Combination, Recipe }
import ../../src/bench
import ../../src/plans { Line, PlanSheet }
import ./gauge { Gauge }
import ./job_list { JobList }
import ./model_frame { ModelFrame }
import ./pairing_map { PairingMap }
import ./parts { BinSummary, Stat }
import ./stopping { stop_once, terms_of }
import ./unpaired_list { BallAdvice, UnpairedList }
import ./work_dialog { Purpose, WorkDialog }

view PlanScreen(id: Int) at "/models/{id}" in ModelFrame {
  live plan = await Server.plans.sheet(id)
  live jobs = await Server.bench.list(id)
  var chosen: (Purpose, Line)? = none
  live stop = stop_once(terms_of(@plan))

  <JobList jobs={@jobs}/>
  if @plan.stock.is_empty() {
    <div class="empty">
      <p>"There's nothing to pair. Count the leftover rings and the stocked balls into bins."</p>
      <a class="button primary" href="/models/{id}/bins">"Count a bin"</a>
    </div>
  } else {
    <Totals plan={@plan}/>
    <section class="plan-lines">
      <header>
        <hgroup>
          <h2>"What to assemble"</h2>
          <p>
            "The oldest rings come first. You can work on any line without changing the others."
          </p>
        </hgroup>
        <div class="row screen-only">
          <button class="ghost wide-only" on.click={Window.print()}>
            <Icon name={icons.printer}/>"Print"
          </button>
          if any_line(@plan) is some(line) {
            <button on.click={@chosen = (:job, line)}>"Take another combination"</button>
            <button on.click={@chosen = (:batch, line)}>"Record another combination"</button>
          }
        </div>
      </header>
      <LineTable recipe={@plan.recipe} lines={@plan.lines} on.choose={@chosen = value}/>
    </section>
    <div class="columns leftovers">
      <section>
        <h2>"Rings with no partner"</h2>
        if @plan.advice is some(advice) { <BallAdvice advice={advice}/> }
        <UnpairedList unpaired={@plan.unpaired}/>
      </section>
      if not @plan.lines.is_empty() {
        <section>
          <hgroup>
            <h2>"How the rings pair up"</h2>
            <p>"Each band is as thick as its bearings. The hollow part of a bin has no partner."</p>
          </hgroup>
          <PairingMap stock={@plan.stock} lines={@plan.lines}/>
        </section>
      }
    </div>
  }
  if @chosen is some((purpose, line)) {
    <WorkDialog
      purpose={purpose}
      model_id={id}
      plan={@plan}
      stop={@stop}
      start={line}
      on.close={@chosen = none}
    />
  }
}

// Somewhere to start choosing from, if there's a bin of each part.
fn any_line(plan: PlanSheet) -> Line? {
  bins = Combination {
    outer: try plan.stock.first_where(bin => bin.part is :outer),
    inner: try plan.stock.first_where(bin => bin.part is :inner),
    ball: try plan.stock.first_where(bin => bin.part is :ball),
  }

  Line { bins, bearings: 0 }
}

view Totals(plan: PlanSheet) {
  live outers = plan.unpaired.filter(it => it.bin.part is :outer).sum(it => it.rings)
  live inners = plan.unpaired.filter(it => it.bin.part is :inner).sum(it => it.rings)
  live balls = plan.stock.filter(bin => bin.part is :ball).sum(bin => Int(bin.count))

  <dl class="stats">
    <Stat
      label="Bearings to rescue"
      figure={plan.bearings.with_commas()}
      note="from {plan.lines.size.with_noun("combination", "combinations")}"
    />
    <Stat
      label="Rings with no partner"
      figure={(@outers + @inners).with_commas()}
      note="{@outers.with_commas()} outer, {@inners.with_commas()} inner"
    />
    <Stat
      label="Balls needed"
      figure={(plan.bearings * plan.recipe.balls).with_commas()}
      note="of {@balls.with_commas()} in stock"
    />
  </dl>
}

data LineRow { id: Text, line: Line }

LineRow is fields.Fields

fn id_of(line: Line) -> Text {
  "{line.bins.outer.label()}, {line.bins.inner.label()} and {line.bins.ball.label()}"
}

view LineTable(recipe: Recipe, lines: List<Line>, on.choose: (Purpose, Line)) {
  live rows = lines.map(line => LineRow { id: id_of(line), line })
  live columns = [
    data_table.column("outer", "Outer rings", cell_class: "wrap", has_data: false),
    data_table.column("inner", "Inner rings", cell_class: "wrap", has_data: false),
    data_table.column("ball", "Balls", cell_class: "wrap", has_data: false),
    data_table.column("looseness", "Looseness", has_data: false),
    data_table.column("bearings", "Bearings", numeric: true, has_data: false),
    data_table.actions_column("Take or record", width: 96),
  ]
  var query = data_table.Query { page_size: 100 }
  live table = data_table.table(@rows, row => row.id, @columns, @query, on.query: @query = value)

  <data_table.Table
    table={@table}
    label="What to assemble"
    empty="Nothing in the bins makes a good bearing yet."
  >
    view cell(row, field) {
      Line { bins, bearings } = row.line
      match field {
        "outer" => <BinSummary bin={bins.outer}/>
        "inner" => <BinSummary bin={bins.inner}/>
        "ball" => <BinSummary bin={bins.ball}/>
        "looseness" => <Gauge recipe={recipe} looseness={bins.looseness()}/>
        "actions" => {
          <div class="line-buttons screen-only">
            <button aria-label="Take {row.id}" on.click={on.choose((:job, row.line))}>
              "Take"
            </button>
            <button aria-label="Record {row.id}" on.click={on.choose((:batch, row.line))}>
              "Record"
            </button>
          </div>
        }
        else => {
          <div class="two-lines">
            <strong>{bearings.with_commas()}</strong>
            <small class="muted">{(bearings * recipe.balls).with_noun("ball", "balls")}</small>
          </div>
        }
      }
    }
  </data_table.Table>
  if @table.page_count > 1 { <data_table.Footer table={@table}/> }
}
