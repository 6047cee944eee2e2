// The first screen lists the bearing models.
import icons { Icon }
import ./layout { Shell }
import ../../src/models
import ../../src/account

view HomeScreen() at "/" in Shell {
  live models = await Server.models.list()
  live is_leader = await Server.account.is_leader()

  <header>
    <h1>"Bearings to rescue"</h1>
    if @is_leader {
      <a class="button" href="/new-model"><Icon name={icons.plus}/>"Add a model"</a>
    }
  </header>
  <ul class="list">
    for model in @models {
      <li><a href="/models/{model.id}">{model.settings.name}</a></li>
    }
  </ul>
}
