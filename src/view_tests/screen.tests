// Reads a screen as a player would. The rows and columns here are those of a terminal that's 80
// columns wide, and for the cards and the panels, 24 rows high.
import extra/tui { Color, Frame, Run }
import ../cards { Card, deck }

// The runs have the styles too, so two screens are equal only if their colors and highlights are.
pub type Screen { pub text: Text = "", pub runs: List<List<Run>> = [] }

pub fn Screen.new(frame: Frame) -> Screen { Screen { text: frame.text(), runs: frame.runs() } }

fn single_spaced(text: Str) -> Text { text.words().list().join(" ") }

// Ignores the spacing between words.
pub fn Screen.shows(self, words: Str) -> Bool { single_spaced(@text).contains(words) }

// Returns each row of a rectangle.
pub fn Screen.area(self, top: Int, left: Int, rows: Int, columns: Int) -> List<Text> {
  @text.lines()[top..top + rows].map(line => {
    line.char_list()[left..left + columns].map(cell => "{cell}").join("")
  })
}

// Returns the ten cells around this one, less the spaces at each end.
pub fn Screen.text_around(self, row: Int, column: Int) -> Text {
  @area(top: row, left: column - 5, rows: 1, columns: 10)[0].trim()
}

// Returns the row and the middle column of the first `word` on the screen.
pub fn Screen.place_of(self, word: Str) -> (Int, Int) {
  for row, line in @text.lines() {
    (before, some(_)) = line.cut_text(word) else continue
    return (row, before.char_count() + word.char_count() / 2)
  }

  panic("{word} isn't on the screen")
}

// Returns the color of the last character of the first `word` on the screen.
pub fn Screen.color_of(self, word: Str) -> Color {
  (row, middle) = @place_of(word)
  colors = @runs[row].flat_map(run => List.filled(run.text.char_count(), run.style.color))
  colors[middle + (word.char_count() - 1) / 2]
}

pub fn Screen.status_line(self) -> Text { @text.lines().last_items(2)[0].trim() }
pub fn Screen.line_of_keys(self) -> Text { single_spaced(@text.lines().last_items(1)[0]) }

// The sidebar reaches down to the status line, however tall the screen is.
pub fn Screen.sidebar(self) -> List<Text> {
  @area(top: 0, left: 51, rows: @runs.size - 2, columns: 29)
}

// The table

fn label_between_borders(card: Card) -> Text { "│{card.label().pad_end(3)}│" }

// Returns the row and the middle column of a card's label.
pub fn Screen.place_of_card(self, card: Card) -> (Int, Int) {
  @place_of(label_between_borders(card))
}

// Returns each card that's face up, with the points that are printed below its label.
pub fn Screen.face_up_cards(self) -> Map<Card, Int> {
  Map.of(deck.filter(card => @text.contains(label_between_borders(card))), card => {
    (row, column) = @place_of_card(card)
    printed = @area(top: row + 1, left: column - 1, rows: 1, columns: 3)[0]
    (card, if printed.is_blank() { 0 } else { printed.trim().to_int() else panic("{printed}") })
  })
}

// Counts the corners on a table of any size, without the sidebar's.
pub fn Screen.corner_counts(self) -> List<Int> {
  table_rows = @text.lines().map(line => line.split_text("█").get(1) else "").join("")
  ["╭", "╮", "╰", "╯"].map(corner => table_rows.count(corner))
}

// The rewrite menu

const line_marker = "│  ▸ "

pub fn Screen.marked_line_count(self) -> Int { @text.count(line_marker) }

// Returns the four numbers on the menu's selected line.
pub fn Screen.previewed_shifts(self) -> List<Int> {
  selected = @text.lines().first_where(line => line.contains(line_marker)) else panic("no menu")
  words = (selected.split_text("│").get(1) else panic("no border")).words().list()
  words.last_items(4).map(word => if word == "·" { 0 } else { word.to_int() else panic("{word}") })
}

// The tally and the replay

// Returns the words of each row inside the panel that takes the table's place.
fn Screen.panel_rows(self) -> List<Text> {
  @area(top: 1, left: 1, rows: 20, columns: 49).map(row => single_spaced(row))
}

// Returns the trick and the card of the first row that the final tally has in view, as in "3 J♠".
pub fn Screen.top_tally_row(self) -> Text { @panel_rows()[4].words().list()[..2].join(" ") }

// Returns the last row that the final tally has room for, without the scroll bar beside it.
pub fn Screen.bottom_tally_line(self) -> Text { @panel_rows()[17].trim_suffix("┃") }

pub fn Screen.replayed_hands(self) -> List<Text> { @panel_rows()[1..5] }

// Returns each name above a card of the replay's trick, with that card.
pub fn Screen.replayed_trick(self) -> List<Text> {
  rows = @panel_rows()
  labels = rows[8].replace("│", "").words().map(word => "{word}")
  names = rows[6].words().map(word => "{word}")
  expect names.size == labels.size
  List.filled_by(names.size, at => "{names[at]} {labels[at]}")
}

pub fn Screen.remark(self) -> Text { @panel_rows()[13..].join(" ").trim() }
