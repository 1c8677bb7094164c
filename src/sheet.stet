// Reads the CSV files that engineers write.
import csv
import system

pub data Mistake { line: Int?, message: Text }

pub Mistake is Shown {
  fn text(self) -> LogLine {
    system.unquoted_line(if @line is some(line) { "line {line}: {@message}" } else { @message })
  }
}

// Returns each row with its line number.
pub fn rows<T: csv.Csv + Owned>(text: Str, optional_columns: [Str] = []) -> List<(Int, T)> {
  read_rows<T>(text, optional_columns) catch e {
    fail match e {
      Mistake(mistake) => mistake
      csv.ParseError(error) => Mistake { line: error.line, message: "{error.kind.message()}" }
      csv.RecordError(error) => {
        // For a column of fixed words, the hint lists them.
        hint = if error.hint.is_empty() { "" } else { " ({error.hint})" }
        Mistake { line: error.line, message: "{error.column}: {error.message}{hint}" }
      }
    }
  }
}

fn read_rows<T: csv.Csv + Owned>(text: Str, optional_columns: [Str]) -> List<(Int, T)> {
  options = csv.RecordOptions { allow_missing: optional_columns, trim_cells: true }
  var reader = csv.named_reader(text, ','), found = List<(Int, T)>()

  // A misspelled optional column would otherwise change the results without a word.
  for name in reader.names {
    if not csv.column_names<T>().has(name.trim()) {
      fail Mistake { line: reader.line, message: "unknown column \"{name.trim()}\"" }
    }
  }

  while reader.next() { found.push((reader.line, reader.decode<T>(options))) }
  if found.is_empty() { fail Mistake { line: none, message: "there are no rows" } }
  found
}
