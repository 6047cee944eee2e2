// The screens where a leader adds a model, and sets its looseness and its balls per bearing.
import editing { Draft }
import router
import widgets/toasts
import ../../src/models { Settings }
import ./layout { Field, Shell }
import ./model_frame { ModelFrame }
import ../../src/account

view NewModelScreen() at "/new-model" in Shell {
  var draft = Draft<Settings>.blank()

  <title>"Add a model"</title>
  <hgroup>
    <h1>"Add a model"</h1>
    <p>"Each model has its own bins, and its rings are only paired with each other."</p>
  </hgroup>
  <form
    class="card form-card"
    edits={edit @draft}
    key={1}
    on.submit={
      id = await Server.models.add(form)
      router.push("/models/{id}/bins")
    }
  >
    <SettingsFields settings={edit @draft}/>
    <footer>
      <button type="button" on.click={router.push("/")}>"Cancel"</button>
      <button class="primary">"Add model"</button>
    </footer>
  </form>
}

view SettingsScreen(id: Int) at "/models/{id}/settings" in ModelFrame {
  live settings = await Server.models.settings(id)
  live is_leader = await Server.account.is_leader()

  if @is_leader {
    <SettingsForm id={id} settings={@settings}/>
  } else {
    <p class="empty">"Only a leader can change a model's settings."</p>
  }
}

view SettingsForm(id: Int, settings: Settings) {
  var draft = Draft.of(settings)

  <form
    class="card form-card"
    edits={edit @draft}
    key={id}
    on.submit={
      await Server.models.change(id, form)
      toasts.show("The settings are saved, and the plan follows them.", kind: :success)
    }
  >
    <SettingsFields settings={edit @draft}/>
    <label>
      <input type="checkbox" checked={edit @draft.is_archived}/>
      "Archive this model, to take its plan off the overview"
    </label>
    <footer><button class="primary">"Save settings"</button></footer>
  </form>
}

view SettingsFields(edit settings: Draft<Settings>) {
  <Field label="Model name" value={edit @settings.name} placeholder="6204 deep groove" required/>
  <div class="field-row">
    <Field
      label="Tightest (µm)"
      value={edit @settings.recipe.tightest}
      inputmode="decimal"
      required
    />
    <Field label="Loosest (µm)" value={edit @settings.recipe.loosest} inputmode="decimal" required/>
    <Field
      label="Balls per bearing"
      value={edit @settings.recipe.balls}
      inputmode="numeric"
      required
    />
  </div>
  <p class="muted">
    "Looseness is the outer ring's track size, minus the inner ring's and two ball widths. Both ends of the range are acceptable."
  </p>
}
