// The pieces that reports are made of.
import unicode
import ./frames { Address, Micros }
import ./scenario { Member }

pub fn milliseconds(time: Micros) -> Text { "{time / 1000}.{(time % 1000).zero_pad(3)}" }

expect milliseconds(12_040) == "12.040"

pub fn names(addresses: [Address], members: [Member]) -> Text {
  addresses.map(address => members[address].name).join(", ")
}

// The first row is the heading, and a table with no other rows is left out. `alignments` has an l
// or an r for each column.
pub fn titled_table(title: Str, rows: [List<Text>], alignments: Str) -> Text {
  if rows.size <= 1 { return "{title}\n" }
  columns = alignments.bytes.map(side => if side == 'r' { unicode.Align.right } else { :left })
  var text = "{title}:\n"
  for line in unicode.format_table(rows, columns).lines() { text.add("  {line}\n") }
  text
}

expect titled_table("Rows", [["n", "name"], ["10", "a"]], "rl") == "Rows:\n   n  name\n  10  a\n"
expect titled_table("No rows", [["n", "name"]], "rl") == "No rows\n"
