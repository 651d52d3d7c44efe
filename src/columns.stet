// Lines up the tables that the command prints.
import unicode

// `header` has the columns' titles, separated by |. A title that begins with > is aligned right.
pub fn columns(header: Str, take rows: List<List<Text>>) -> Text {
  if rows.is_empty() { return "  none\n" }
  titles = header.split('|').list()
  rows.insert(0, titles.map(title => copy title.trim_prefix(">")))
  alignments = titles.map(title => if title.starts_with(">") { unicode.Align.right } else { :left })
  var text = ""
  for line in unicode.format_table(rows, alignments).lines() {
    text.add(if line.is_blank() { "\n" } else { "  {line.trim_end()}\n" })
  }

  text
}

expect columns("name|>size", [["a", "1"], ["longer", "22"]])
  == "  name    size\n  a          1\n  longer    22\n"
