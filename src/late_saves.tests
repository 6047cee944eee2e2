// A member reads a screen, works at the bench, and only then saves. These scenes put a wait, an
// outage or a new sign-in in between.
import test_tabs { BrowserTab, css }
import server/scenarios { TestClient, wait }
import ../share/fit { Recipe }
import ./account { joined, sign_in_by_form, signed_in }
import ./batches { assemble }
import ./bins { counts, redate, resize, three_bins }
import ./jobs { to_bench }
import ./main { play }
import ./models { set_recipe, usual }

table Form | opener: Str                 | field: Str           | saver: Str {
  top_up   | "Add pieces"                | "How many more"      | "Add to the bin"
  recount  | "Recount"                   | "How many are there" | "Save count"
  size     | "Correct details"           | "Size (mm)"          | "Save details"
  place    | "Correct details"           | "Place (optional)"   | "Save details"
  batch    | "Record OR-1, IR-2 and B-3" | "Bearings assembled" | "Record batch"
  job      | "Take OR-1, IR-2 and B-3"   | "Bearings to take"   | "Take to the bench"
  finish   | "Finish job 1"              | "Good bearings"      | "Finish job"
}

fn fill_in(tab: BrowserTab, form: Form, text: Str) {
  wait(1s)  // The page drops a click on a button that has only just moved.
  tab.click(form.opener)
  tab.type(form.field, text)
}

fn save(tab: BrowserTab, form: Form, text: Str) {
  fill_in(tab, form, text)
  tab.click(form.saver)
}

// The tab is offline by now, and comes back three seconds after the press.
fn save_in_outage(tab: BrowserTab, form: Form, text: Str) {
  save(tab, form, text)
  wait(3s)
  tab.set_network(:ok)
  wait(10s)
  expect not tab.is_visible(form.saver)
}

fn is_stopped(tab: BrowserTab) -> Bool { tab.has_text(css("dialog .form-error"), "changed") }

// Ann sets her password on another device, which ends her other sessions.
fn end_session() {
  signed_in("ann").send(Server.account.change_password("a-password", "a-password"))
}

fn sign_in_again(tab: BrowserTab) {
  expect scenarios.becomes_true(1m, () => tab.is_visible("Your session has ended."))
  sign_in_by_form(tab, "ann", "a-password")
}

// What each line of OR-1's history added, oldest first.
fn changes(member: TestClient) -> List<Int> {
  member.send(Server.bins.sheet(1)).history.reversed().map(line => line.change)
}

test "a late recount is stopped after a new sign-in" with scenarios, test_tabs {
  play(() => {
    (_, bo, tab) = (three_bins(), joined("bo"), joined("ann").open_tab("/bins/1"))
    is_typed_first = each(false, true)
    if is_typed_first { fill_in(tab, :recount, "30") }
    end_session()
    _ = bo.send(assemble(1, 2, 3, 10))
    sign_in_again(tab)
    if not is_typed_first { fill_in(tab, :recount, "30") }
    tab.click("Save count")
    expect changes(bo) == [30, -10] and is_stopped(tab)
    tab.type("How many are there", "19")
    tab.click("Save count")
    expect changes(bo) == [30, -10, -1]
  })
}

test "a late top-up is stopped after a new sign-in" with scenarios, test_tabs {
  play(() => {
    (_, bo, tab) = (three_bins(), joined("bo"), joined("ann").open_tab("/bins/1"))
    end_session()
    resize(bo, 1, 42.008)
    sign_in_again(tab)
    save(tab, :top_up, "5")
    expect counts(bo)[0] == 30 and is_stopped(tab)
    tab.click("Add to the bin")
    expect counts(bo)[0] == 35
  })
}

test "a late job or batch is stopped after a new sign-in" with scenarios, test_tabs {
  play(() => {
    (lea, tab) = (three_bins(), joined("ann").open_tab("/models/1"))
    end_session()
    set_recipe(lea, Recipe { ..usual.recipe, balls: 9 })
    sign_in_again(tab)
    form = each(Form.batch, :job)
    save(tab, form, "10")
    expect counts(lea) == [30, 30, 800] and is_stopped(tab)
    tab.click(form.saver)
    expect counts(lea) == [20, 20, 710]
  })
}

test "a late recount is stopped after another save has waited out an outage"
    with scenarios, test_tabs {
  play(() => {
    (_, bo, tab) = (three_bins(), joined("bo"), joined("ann").open_tab("/bins/1"))
    tab.set_network(:offline)
    _ = bo.send(assemble(1, 2, 3, 10))
    (form, text, added) = each((Form.top_up, "5", 5), (:place, "Rack B", 0))
    save_in_outage(tab, form, text)
    save(tab, :recount, "{30 + added}")
    expect counts(bo)[0] == 20 + added and is_stopped(tab)
  })
}

test "a late recount is stopped after a long wait and a top-up" with scenarios, test_tabs {
  play(() => {
    (_, bo, tab) = (three_bins(), joined("bo"), joined("ann").open_tab("/bins/1"))
    _ = bo.send(assemble(1, 2, 3, 10))
    wait(each(9m, 11m, 2h))
    save(tab, :top_up, "5")
    save(tab, :recount, "35")
    expect counts(bo)[0] == 25 and is_stopped(tab)
  })
}

test "a late batch is stopped after a finish has waited out an outage" with scenarios, test_tabs {
  play(() => {
    (lea, ann) = (three_bins(), joined("ann"))
    _ = ann.send(to_bench(20))
    tab = ann.open_tab("/models/1")
    tab.set_network(:offline)
    set_recipe(lea, Recipe { ..usual.recipe, balls: 9 })
    save_in_outage(tab, :finish, "0")
    save(tab, :batch, "10")
    expect counts(lea) == [30, 30, 800] and is_stopped(tab)
  })
}

test "a member's own saves on a screen never stop them" with scenarios, test_tabs {
  play(() => {
    (_, bo, tab) = (three_bins(), joined("bo"), joined("ann").open_tab("/bins/1"))
    end_session()
    sign_in_again(tab)
    tab.set_network(:offline)
    save_in_outage(tab, :top_up, "5")
    save(tab, :size, "42.002")
    redate(bo, 1, "2026-01-02")
    wait(11m)
    save(tab, :top_up, "1")
    save(tab, :recount, "34")
    expect changes(bo) == [30, 5, 0, 0, 1, -2] and counts(bo)[0] == 34
  })
}

test "a reload, or leaving and coming back, opens a screen afresh" with scenarios, test_tabs {
  play(() => {
    (_, bo, tab) = (three_bins(), joined("bo"), joined("ann").open_tab("/bins/1"))
    _ = bo.send(assemble(1, 2, 3, 10))
    wait(5s)
    if each(false, true) {
      tab.reload()
    } else {
      tab.click("Bins of 6204")
      tab.back()
    }

    save(tab, :recount, "19")
    expect changes(bo) == [30, -10, -1]
  })
}
