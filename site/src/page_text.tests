// Helpers that read the page's figures.
import csv
import test_tabs { BrowserTab, css }
import ./eddies { Eddy }
import ./page_steps { click_and_read }

// The pan's accounts, by their labels.
pub fn accounts(tab: BrowserTab) -> Map<Text, Int> { amounts_in(tab, "Accounts") }

pub fn cap_accounts(tab: BrowserTab) -> Map<Text, Int> { amounts_in(tab, "Polar cap's accounts") }

fn amounts_in(tab: BrowserTab, section: Str) -> Map<Text, Int> {
  var found = Map<Text, Int>()
  amounts = tab.texts(css("[aria-label=\"{section}\"] dd"))
  for k, label in tab.texts(css("[aria-label=\"{section}\"] dt")) {
    found[label] = amounts[k].replace(",", "").replace("−", "-").to_int() else panic("not a number")
  }

  found
}

// The jet, the waves and the heat to the pole.
pub fn gauges(tab: BrowserTab) -> List<Text> { tab.texts(css(".gauges dd")) }

// ## Eddies

pub data Counts { counterclockwise: Int, clockwise: Int }

pub fn eddy_counts(tab: BrowserTab) -> Counts {
  texts = tab.texts(css("[aria-label='Eddies tracked'] dd"))
  [counterclockwise, clockwise] = texts.filter_map(text => text.to_int()) else panic("no counts")
  Counts { counterclockwise, clockwise }
}

// What the page should say of these eddies.
pub fn counts_of(eddies: [Eddy]) -> Counts {
  Counts {
    counterclockwise: eddies.count(eddy => eddy.turning == :counterclockwise),
    clockwise: eddies.count(eddy => eddy.turning == :clockwise),
  }
}

// ## The notebook

// A row as the table or the CSV file has it. This goes by position, and not by the program's own
// list of columns, so it checks their order.
pub data Cells {
  number: Text,
  spin: Text,
  heater: Text,
  ridge: Text,
  seconds: Text,
  jet: Text,
  jet_ring: Text,
  waves: Text,
  heat_to_pole: Text,
  counterclockwise: Text,
  clockwise: Text,
  edge: Text,
}

pub fn Cells.new(texts: [Text]) -> Cells {
  [
    number, spin, heater, ridge, seconds, jet, jet_ring, waves, heat_to_pole, counterclockwise,
    clockwise, edge,
  ] = texts else panic("a row has twelve cells")

  Cells {
    number,
    spin,
    heater,
    ridge,
    seconds,
    jet,
    jet_ring,
    waves,
    heat_to_pole,
    counterclockwise,
    clockwise,
    edge,
  }
}

// The cells that say which row it is, and how its experiment was set up.
pub fn Cells.setup(self) -> List<Text> { [@number, @spin, @heater, @ridge, @seconds] }

pub fn row_count(tab: BrowserTab) -> Int { tab.count(css("#notebook td button")) }

// The row that's at a position in the table, from 1. Its checkbox and its button have no text.
pub fn row_at(tab: BrowserTab, position: Int) -> Cells {
  Cells(tab.texts(css("#notebook tbody tr:nth-child({position}) td")).filter(text => text != ""))
}

pub fn table_rows(tab: BrowserTab) -> List<Cells> {
  List.filled_by(row_count(tab), k => row_at(tab, k + 1))
}

// Presses Record, and reads the new row from the end of the table.
pub fn record_row(tab: BrowserTab) -> Cells {
  click_and_read(tab, ["Record"])
  row_at(tab, row_count(tab))
}

// The lines of the first CSV file that was downloaded, beginning with its heading.
pub fn downloaded_lines(tab: BrowserTab) -> List<Text> {
  tab.downloads()[0].text().lines().map(line => "{line}")
}

pub fn downloaded_cells(tab: BrowserTab) -> List<Cells> {
  csv.rows(tab.downloads()[0].text(), ',').map(texts => Cells(texts))
}
