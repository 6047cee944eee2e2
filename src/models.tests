import test_tabs { css, open_tab }
import server/scenarios { anonymous }
import ./main { play }
import ./helpers/shelves { leader_with_model, usual }
import ./helpers/users { invited, joined }

test "a leader adds a model, and is told about a range that's backward" with scenarios, test_tabs {
  play(() => {
    (lea, _) = invited("lea", :leader)
    tab = lea.open_tab("/")
    tab.click("Add a model")
    tab.type("Model name", "6204")
    tab.type("Tightest (µm)", "25")
    tab.type("Loosest (µm)", "20")
    tab.type("Balls per bearing", "8")
    tab.click("Add model")
    expect tab.has_text(css("form"), "The tightest fit can't be looser than the loosest.")
    tab.type("Tightest (µm)", "5")
    tab.click("Add model")
    expect lea.send(Server.models.settings(1)) == usual
  })
}

test "a visitor gets the sign-in form, wherever they go" with scenarios, test_tabs {
  play(() => {
    _ = leader_with_model()
    tab = open_tab(each("/", "/models/1", "/models/1/bins", "/bins/1"))
    expect tab.is_visible("Sign in") and not tab.screen().contains("6204")
    expect tab.is_visible("Rings That Fit Together")
  })
}

test "two models can't have one name" with scenarios {
  play(() => {
    lea = leader_with_model()
    expect lea.send(Server.models.add(Settings { ..usual, name: " 6204 " })) fails e
      and e.message == "There's already a model with that name."
  })
}

test "nor can one be renamed to another's, in any case or spacing" with scenarios {
  play(() => {
    lea = leader_with_model()
    _ = lea.send(Server.models.add(Settings { ..usual, name: "Öl 6205" }))
    renamed = Settings { ..usual, name: each("öL 6205", "Öl  6205 ", "Öl6205", "Öl\u{a0}6205") }
    expect lea.send(Server.models.change(1, Edit.of(usual, renamed))) fails e
      and e.message == "There's already a model with that name."
  })
}

test "nor do characters that can't be seen make a new name" with scenarios {
  play(() => {
    lea = leader_with_model()
    pasted = Settings {
      ..usual,
      name: each("62\u{200b}04", "6204\u{2060}", "\u{200e}6204", "62\u{ad}04"),
    }

    expect lea.send(Server.models.add(pasted)) fails e
      and e.message == "There's already a model with that name."
  })
}

test "a model whose name already clashes can still be given another range" {
  var db = State {}
  for id, name in ["6204 ZZ", "6204ZZ"] {
    db.models.insert(id + 1, Model { name, recipe: usual.recipe })
  }

  expect save(edit db, 2, Settings {
    name: "6204ZZ",
    recipe: Recipe { ..usual.recipe, loosest: 15 },
  }) succeeds
}

test "a member reads the settings but can't change them" with scenarios, test_tabs {
  play(() => {
    (_, ann) = (leader_with_model(), joined("ann"))
    expect ann.send(Server.models.settings(1)) == usual
    expect anonymous().send(Server.models.settings(1)) fails e and e.kind is :signed_out

    renamed = Settings { ..usual, name: "6205" }
    expect ann.send(Server.models.add(renamed)) fails e and e.kind is :forbidden
    expect ann.send(Server.models.change(1, Edit.of(usual, renamed))) fails e
      and e.kind is :forbidden
    expect not ann.open_tab("/").is_visible("Add a model")
    expect not ann.open_tab("/models/1/settings").is_visible("Save settings")
  })
}

test "a leader's save doesn't undo one that they haven't seen" with scenarios, test_tabs {
  play(() => {
    lea = leader_with_model()
    tab = lea.open_tab("/models/1/settings")
    tab.type("Loosest (µm)", "18.5")
    tab.click("Save settings")
    stale = Edit.of(usual, Settings { ..usual, name: "6205" })
    expect lea.send(Server.models.change(1, stale)) fails e and e.code == "changed_elsewhere"
    expect lea.send(Server.models.settings(1)).recipe.loosest == 18.5
  })
}
