// Scanning in a tab, and reading what it shows or has stored.
import test_tabs { BrowserTab, TabStorageArea, css }

// As a scanner does, this types where the focus is, and doesn't wait for an answer.
pub fn scan(tab: BrowserTab, barcode: Str) {
  for key in barcode.chars {
    tab.press(if key == ' ' { "space" } else { "{key}" })
  }

  tab.press("enter")
}

pub fn answers(tab: BrowserTab) -> List<Text> { tab.texts(css(".answers p")) }

pub fn count_on(tab: BrowserTab) -> Text { tab.texts(css(".loan-count")).join("|") }

pub fn has_stored(tab: BrowserTab, text: Str) -> Bool {
  TabStorageArea.all.any(area => {
    tab.stored_keys(area).any(key => "{key} {tab.stored(area, key) else ""}".contains(text))
  })
}
