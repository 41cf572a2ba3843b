// Reading a tab, and steps that several files take in one.
import test_tabs { BrowserTab, css }

// What each row of the table shows, with its cells joined.
pub fn table_rows(tab: BrowserTab) -> List<Text> {
  List.filled_by(tab.count(css("tbody tr")), i => {
    tab.texts(css("tbody tr:nth-child({i + 1}) > *"))
      .filter(cell => not cell.is_empty())
      .join(" | ")
  })
}

pub fn shelf_counts(tab: BrowserTab) -> List<Text> { tab.texts(css("[role=tab] .count")) }

// Downloads it, and gives each line's first cell and its last two.
pub fn spreadsheet_ends(tab: BrowserTab) -> List<Text> {
  tab.click("Download as a spreadsheet")
  tab.downloads()[0].text().replace("\"", "").replace("\u{feff}", "").lines().map(line => {
    cells = line.split(',').list()
    "{cells[0]}: {cells[cells.size - 2..].join(",")}"
  })
}

pub fn tick_all(tab: BrowserTab, names: Str) {
  for name in names.split(' ') { tab.click(name) }
}

pub fn start_swap(tab: BrowserTab, old_name: Str, new_name: Str) {
  tab.click("Swap a piece")
  tab.type("Old piece", old_name)
  tab.type("New piece", new_name)
}
