// The bearing models that the circle works on, and what the leader has set for each.
import calls { Edit }
import unicode
import server/backend { Staff, User }
import ../share/fit { Recipe }
import ./access
import ./rows { Model }
import ./state { State }

pub type ModelName = rows.ModelName

pub data Settings { name: ModelName, recipe: Recipe, is_archived: Bool = false }

fn Settings.new(model: Model) -> Settings {
  Settings { name: model.name, recipe: model.recipe, is_archived: model.is_archived }
}

export query settings(_: User, db: State, id: Int) -> Settings { Settings(access.model(db, id)) }

pub data ListedModel { key id: Int, name: Text, is_archived: Bool }

// Gives them in order of name.
export query list(_: User, db: State) -> List<ListedModel> {
  found = db.models.all().to_list()
  found
    .map(((id, model)) => ListedModel { id, name: model.name, is_archived: model.is_archived })
    .sorted_by(model => name_key(model.name))
}

export mutation add(_: Staff, edit db: State, settings: Settings) -> Int {
  insert(edit db, settings)
}

// Returns the new model's id.
pub fn insert(edit db: State, settings: Settings) -> Int {
  id = db.models.size() + 1
  save(edit db, id, settings)
  id
}

export mutation change(_: Staff, edit db: State, id: Int, change: Edit<Settings>) -> Settings {
  changed = change.over(Settings(access.model(db, id)))
  save(edit db, id, changed)
  changed
}

fn save(edit db: State, id: Int, settings: Settings) {
  Settings { name, recipe, is_archived } = settings

  // An earlier release let some names clash, and those models' other settings can still be changed.
  if db.models.get(id)?.name != name {
    for row in db.models.all() {
      if row.key() != id and name_key(row.value().name) == name_key(name) {
        fail calls.invalid("There's already a model with that name.", field: "name")
      }
    }
  }

  revision = if db.models.get(id) is some(was) {
    was.revision + Int(was.recipe != recipe)
  } else {
    0
  }

  db.models.put(id, Model { name, recipe, is_archived, revision })
}

// unicode.name_key only ignores the spaces at either end, and keeps what can't be seen.
fn name_key(name: Str) -> Text {
  var visible = ""
  for char in name.chars {
    if not char.is_space() and not unicode.is_default_ignorable(char) { visible.push_char(char) }
  }

  unicode.name_key(visible)
}
