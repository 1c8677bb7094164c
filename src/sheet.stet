// Reads the CSV files that engineers write.
import csv
import system
import unicode

pub data Mistake { line: Int?, message: Text }

pub Mistake is Shown {
  fn text(self) -> LogLine {
    system.unquoted_line(if @line is some(line) { "line {line}: {@message}" } else { @message })
  }
}

// Returns each row with its line number.
pub fn rows<T: csv.Csv + Owned>(text: Str, optional_columns: [Str] = []) -> List<(Int, T)> {
  read_rows<T>(text, optional_columns) catch e {
    fail match e {
      Mistake(mistake) => mistake
      csv.ParseError(error) => Mistake { line: error.line, message: "{error.kind.message()}" }
      csv.RecordError(error) => {
        // For a column of fixed words, the hint lists them.
        hint = if error.hint.is_empty() { "" } else { " ({error.hint})" }
        Mistake { line: error.line, message: "{error.column}: {error.message}{hint}" }
      }
    }
  }
}

// Just what `trim_cells` removes. A name that's known here but not to `decode` would go unread.
const padding = ascii_set(" \t")

fn read_rows<T: csv.Csv + Owned>(text: Str, optional_columns: [Str]) -> List<(Int, T)> {
  options = csv.RecordOptions { allow_missing: optional_columns, trim_cells: true }
  var reader = csv.named_reader(text, ','), found = List<(Int, T)>()

  // A misspelled optional column would otherwise change the results without a word.
  for padded_name in reader.names {
    name = padded_name.trim_chars(padding)
    if not csv.column_names<T>().has(name) {
      fail Mistake { line: reader.line, message: "unknown column \"{made_visible(name)}\"" }
    }
  }

  while reader.next() { found.push((reader.line, reader.decode<T>(options))) }
  if found.is_empty() { fail Mistake { line: none, message: "there are no rows" } }
  found
}

// Spells out characters such as a no-break space. Control characters are escaped as they're
// printed.
fn made_visible(name: Str) -> Text {
  name.chars
    .map(c => {
      is_hidden = not unicode.is_printable(c) or unicode.is_default_ignorable(c)
      if is_hidden and not c.is_unsafe_to_print() { "\\u\{{Int(c).hex(4)}}" } else { "{c}" }
    })
    .join("")
}
