// The heading and the links that go around each of a model's screens.
import router
import ../../share/wording
import ../../src/account
import ../../src/models
import ./layout { Shell }

pub view ModelFrame(id: Int, children: view()) at "/models/{id}" in Shell {
  live settings = await Server.models.settings(id)
  live is_leader = await Server.account.is_leader()
  live recipe = @settings.recipe
  live section = router.segments().get(2) else ""

  <title>{@settings.name}</title>
  <header class="model-header">
    <hgroup>
      <h1>
        {@settings.name}
        if @settings.is_archived { <span class="badge">"Archived"</span> }
      </h1>
      <p>
        "Looseness {wording.range(@recipe)} · {@recipe.balls.with_noun("ball", "balls")} per bearing"
      </p>
    </hgroup>
    <nav class="sections" aria-label="This model">
      <a href="/models/{id}" aria-current={if @section == "" { "page" }}>
        "Plan"
      </a>
      <a href="/models/{id}/bins" aria-current={if @section == "bins" { "page" }}>
        "Bins"
      </a>
      <a href="/models/{id}/batches" aria-current={if @section == "batches" { "page" }}>
        "Batches"
      </a>
      if @is_leader {
        <a href="/models/{id}/settings" aria-current={if @section == "settings" { "page" }}>
          "Settings"
        </a>
      }
    </nav>
  </header>
  children()
}
