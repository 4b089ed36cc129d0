// How page tests read the departure board, which has to be open.
import test_tabs { BrowserTab, css }

pub fn board_headings(tab: BrowserTab) -> List<Text> { tab.texts(css(".board thead th")) }

// The cells under this heading, from the top.
pub fn board_column(tab: BrowserTab, heading: Str) -> List<Text> {
  at = board_headings(tab).find(heading) else panic("no column is headed {heading}")
  tab.texts(css(".board tbody td:nth-child({at + 1})"))
}

// Each flight's code, with its cell under this heading.
pub fn board_by_flight(tab: BrowserTab, heading: Str) -> List<(Text, Text)> {
  (codes, cells) = (board_column(tab, "Flight"), board_column(tab, heading))
  List.filled_by(codes.size, row => (codes[row], cells[row]))
}

pub fn board_cell(tab: BrowserTab, code: Str, heading: Str) -> Text {
  row = board_by_flight(tab, heading).first_where(it => it.0 == code) else panic("no such flight")
  row.1
}
