// README.md's example, step by step, so that its numbers stay true.
import test_tabs { css, open_tab }
import server/scenarios { wait }
import ./main { play }
import ./helpers/screens { column }
import ./helpers/users { sign_in_by_form }

test "a newcomer sees what README.md says that they will" with scenarios, test_tabs {
  play(() => {
    tab = open_tab("/")
    sign_in_by_form(tab, "admin", "a-password")
    tab.click("Add a model")
    tab.type("Model name", "6204")
    tab.type("Tightest (µm)", "5")
    tab.type("Loosest (µm)", "20")
    tab.type("Balls per bearing", "8")
    tab.click("Add model")

    for (part, size_field, size, count, label) in [
      ("outer", "Track size (mm)", "42.000", "30", "OR-1"),
      ("inner", "Track size (mm)", "25.990", "25", "IR-2"),
      ("ball", "Ball width (mm)", "8.000", "800", "B-3"),
    ] {
      tab.type("Kind of part", part)
      tab.type(size_field, size)
      tab.type("How many", count)
      tab.click("Add bin")
      expect tab.has_text(css(".count-form"), "Write {label} on the bin")
    }

    tab.click("Plan")
    expect tab.texts(css(".stats dd"))
      == ["25", "from 1 combination", "5", "5 outer, 0 inner", "200", "of 800 in stock"]
    expect column(tab, 4) == ["10 µm"]

    tab.click("Take OR-1, IR-2 and B-3")
    tab.type("Bearings to take", "20")
    tab.click("Take to the bench")
    expect tab.is_visible("Job 1 is at the bench.")
    expect tab.texts(css(".plan-lines tbody strong")) == ["5"]

    wait(1s)
    tab.click("Finish job 1")
    tab.type("Good bearings", "15")
    tab.type("Outer rings scrapped", "2")
    tab.type("Inner rings scrapped", "1")
    tab.type("Balls scrapped", "11")
    expect tab.texts(css(".goes-back li"))
      == ["3 outer rings to OR-1", "4 inner rings to IR-2", "29 balls to B-3"]
    tab.click("Finish job")
    expect tab.is_visible("Job 1 is finished, as batch 1.")

    tab.click("Bins")
    expect column(tab, 4) == ["13", "9", "669"]
    tab.click("Overview")
    expect tab.texts(css(".stats dd")) == ["9", "4", "0", "15", "3"]
  })
}
