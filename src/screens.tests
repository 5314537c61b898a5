// Picks the parts out of a screen's text, for several modules' tests.

// The sizes of screen that the tests draw.
pub type Columns = Int where 80 <= it <= 160
pub type Rows = Int where 24 <= it <= 40

// Texts are compared without their spaces, so that it doesn't matter where they wrap.
pub fn unspaced(text: Str) -> Text { text.replace(" ", "") }

// Returns the outline's width, with its border.
pub fn outline_width_in(screen: Str) -> Size { screen.lines()[1].cut_text("╮").0.char_count() + 1 }

pub fn outline_row_in(screen: Str, at: Size) -> Text {
  Text(screen.lines()[2 + at].split_text("│").list()[1].replace("┃", "").trim_end())
}

// Returns the forecast panel's row for a key, or nothing if it has none.
pub fn forecast_in(screen: Str, key: Str) -> Text {
  panel = screen.cut_text("╭ If you move").1 else panic("it's always shown")
  line = panel.lines().first_where(row => row.starts_with("│{key} ")) else return ""
  line.split_text("│").list()[1].words().list().join(" ")
}

pub fn first_row_of_choice(screen: Str) -> Text {
  lines = screen.lines()
  lines[(lines.find_where(line => line.contains("Into which group?")) else panic("it's open")) + 1]
}

// Returns the rows of "There and back" that are below its strip of marks.
pub fn account_rows(screen: Str) -> List<Text> {
  lines = screen.lines()
  top = lines.find_where(line => line.contains("╭ There and back")) else panic("it's always shown")
  lines[top + 2..lines.size - 2].map(line => {
    cells = line.split_text("│").list()
    Text(cells[cells.size - 2].trim_end())
  })
}

pub fn account_in(screen: Str) -> Text { unspaced(account_rows(screen).join("")) }

pub fn page_rows(screen: Str) -> List<Text> {
  lines = screen.lines()
  lines[1..lines.size - 2].map(line => unspaced(line.replace("│", "").replace("┃", "")))
}
