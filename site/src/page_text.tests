// Helpers that read the page's figures.
import test_tabs { BrowserTab, css }

// The pan's accounts, by their labels.
pub fn accounts(tab: BrowserTab) -> Map<Text, Int> { amounts_in(tab, "Accounts") }

pub fn cap_accounts(tab: BrowserTab) -> Map<Text, Int> { amounts_in(tab, "Polar cap's accounts") }

fn amounts_in(tab: BrowserTab, section: Str) -> Map<Text, Int> {
  var found = Map<Text, Int>()
  amounts = tab.texts(css("[aria-label=\"{section}\"] dd"))
  for k, label in tab.texts(css("[aria-label=\"{section}\"] dt")) {
    found[label] = amounts[k].replace(",", "").replace("−", "-").to_int() else panic("not a number")
  }

  found
}

// The jet, the waves and the heat to the pole.
pub fn gauges(tab: BrowserTab) -> List<Text> { tab.texts(css(".gauges dd")) }
