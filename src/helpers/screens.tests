// Filling in the page's forms, and reading its screens.
import test_tabs { BrowserTab, css }

pub fn save_size(tab: BrowserTab, size: Str) {
  tab.click("Correct details")
  tab.type("Size (mm)", size)
  tab.click("Save details")
}

// The text of the cells in one column of the screen's table, counting from 1.
pub fn column(tab: BrowserTab, position: Int) -> List<Text> {
  tab.texts(css("tbody td:nth-child({position})"))
}

// The text of each warning, without its button.
pub fn warnings(tab: BrowserTab) -> List<Text> {
  tab.texts(css("[data-kind=warning]")).map(text => text.replace(" ×", ""))
}
