// The first screen: what the circle can rescue, model by model, and what it has rescued so far.
import icons { Icon }
import locale
import router
import ../../share/wording
import ../../src/account
import ../../src/bench { OpenJob }
import ../../src/overview { ModelCard, Overview, Week }
import ./job_list { JobList }
import ./layout { Logo, Shell }
import ./parts { Stat }
import ../../src/sample

view HomeScreen() at "/" in Shell {
  live figures = await Server.overview.figures()
  live jobs = await Server.bench.list(none)
  live is_leader = await Server.account.is_leader()

  <header>
    <hgroup>
      <h1>"Overview"</h1>
      <p>"Leftover rings and stocked balls, paired oldest first."</p>
    </hgroup>
    if @is_leader {
      <a class="button" href="/new-model"><Icon name={icons.plus}/>"Add a model"</a>
    }
  </header>
  if @figures.models.is_empty() and @figures.archived.is_empty() {
    <FirstSteps is_leader={@is_leader}/>
  } else {
    <Figures figures={@figures} jobs={@jobs}/>
  }
}

view FirstSteps(is_leader: Bool) {
  <div class="empty first-steps">
    <Logo/>
    <h2>"There are no bearing models yet"</h2>
    if is_leader {
      <p>"Add one with its acceptable looseness, and the circle can start counting its rings."</p>
      <button
        on.click={
          id = await Server.sample.load()
          router.push("/models/{id}")
        }
      >
        "Load an example"
      </button>
    } else {
      <p>"Once your leader has added one, you can count its leftover rings here."</p>
    }
  </div>
}

view Figures(figures: Overview, jobs: List<OpenJob>) {
  <dl class="stats">
    <Stat label="Bearings to rescue" figure={figures.models.sum(it => it.to_rescue).with_commas()}/>
    <Stat
      label="Rings with no partner"
      figure={figures.models.sum(it => it.unpaired).with_commas()}
    />
    <Stat label="Bearings at the bench" figure={figures.at_bench.with_commas()}/>
    <Stat label="Bearings rescued so far" figure={figures.rescued.with_commas()}/>
    <Stat label="Rings scrapped" figure={figures.scrapped.with_commas()}/>
  </dl>
  <JobList jobs={jobs} names_models/>
  <section>
    <h2>"Models"</h2>
    if figures.models.is_empty() { <p class="empty">"Every model has been archived."</p> }
    <div class="model-cards">
      for model in figures.models { <Card model={model}/> }
    </div>
  </section>
  <section>
    <h2>"Bearings rescued each week"</h2>
    <WeekChart weeks={figures.weeks}/>
  </section>
  if not figures.archived.is_empty() {
    <section>
      <h2>"Archived models"</h2>
      <ul class="list">
        for model in figures.archived { <li><a href="/models/{model.id}">{model.name}</a></li> }
      </ul>
    </section>
  }
}

view Card(model: ModelCard) {
  live paired = 2 * model.to_rescue
  live rings = @paired + model.unpaired

  <a class="card model-card" href="/models/{model.id}" aria-label={model.name}>
    <hgroup>
      <h2>{model.name}</h2>
      <p>"{wording.range(model.recipe)} · {model.recipe.balls.with_noun("ball", "balls")}"</p>
    </hgroup>
    <p class="figure"><strong>{model.to_rescue.with_commas()}</strong>" to rescue"</p>
    <div class="share" aria-hidden="true">
      <span style.width="{100 * @paired / max(@rings, 1)}%"></span>
    </div>
    <p class="muted card-notes">
      <span>"{@paired.with_commas()} of {@rings.with_noun("ring", "rings")} paired"</span>
      <span>"{model.rescued.with_commas()} rescued"</span>
    </p>
    <p class="muted card-notes">
      <span>"{model.at_bench.with_commas()} at the bench"</span>
      <span>"{model.scrapped.with_noun("ring", "rings")} scrapped"</span>
    </p>
  </a>
}

view WeekChart(weeks: List<Week>) {
  live best = max(1, weeks.map(week => week.rescued).max() else 0)

  <ol class="weeks">
    for week in weeks {
      <li>
        <strong class.muted={week.rescued == 0}>{week.rescued.with_commas()}</strong>
        <span class="bar" style.height="{120 * week.rescued / @best}px"></span>
        <small class="muted">{locale.date(week.monday, :month_and_day)}</small>
      </li>
    }
  </ol>
}
