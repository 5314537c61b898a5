// Chooses what to show of lines that wrap, when there may not be room for all of them.
import extra/tui { Run }

// Returns how many rows the line takes when it's wrapped.
pub fn height(line: Str, columns: Size) -> Size { tui.wrap([Run { text: line }], columns).size }

// Returns the line, or a start of it that's still too tall for `rows`, so that the rest of a huge
// one needn't be wrapped. It goes two rows over, since the word that it cuts may wrap differently.
pub fn start_of(line: Str, columns: Size, rows: Size) -> Str {
  var size = (columns + 1) * (rows + 2)
  while size < line.size and height(line.first_bytes(size), columns) < rows + 2 { size *= 2 }
  line.first_bytes(size)
}

pub fn fits(lines: [Str], columns: Size, rows: Size) -> Bool {
  lines.size <= rows and lines.sum(line => height(line, columns)) <= rows
}

// Returns how many rows each line gets, which is 0 if it's left out. The lines whose positions are
// in `essential` share the rows evenly, so that a long one can't push another out. Any rows that
// they don't need go to the other lines in order, which are shown whole or not at all.
pub fn share_rows(lines: [Str], essential: [Size], columns: Size, rows: Size) -> List<Size> {
  var shares = List.filled(lines.size, Size(0)), spare = rows
  heights = essential.map(at => (at, height(lines[at], columns)))
  for _ in 0..rows {
    for (at, needed) in heights {
      if spare > 0 and shares[at] < needed {
        shares[at] += 1
        spare -= 1
      }
    }
  }

  for at, line in lines {
    if essential.has(at) { continue }
    needed = height(line, columns)
    if needed > spare { break }
    shares[at] = needed
    spare -= needed
  }

  shares
}

// In five columns, these take 3, 1, 2 and 3 rows.
const example: [Str] = ["aaaa bbbb cccc", "d", "eeee ffff", "gggg hhhh iiii"]

expect fits(example, 5, 9) and not fits(example, 5, 8)
expect share_rows(example, [0, 3], 5, 8) == [3, 1, 0, 3]
expect share_rows(example, [0, 1, 3], 5, 5) == [2, 1, 0, 2]
expect start_of("aaaa ".repeat(100), 5, 1) == "aaaa aaaa aaaa aaa"
expect start_of("a{" ".repeat(100)}b", 5, 1).ends_with("b")  // Spaces can pass the edge.
