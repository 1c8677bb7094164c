data Sample { id: Int, note: Text? }

Sample is csv.Csv

// Every cell under these names holds "kept".
fn sheet_with(names: [Text]) -> Text {
  header = names.map(name => ",\"{name.replace("\"", "\"\"")}\"").join("")
  "id{header}\n1{",kept".repeat(names.size)}\n"
}

fn notes_under(names: [Text]) -> List<Text?> {
  rows<Sample>(sheet_with(names), optional_columns: ["note"]).map(((_, row)) => row.note)
}

// Every ASCII character, and then others that are hard to see.
fn strays() -> List<Char> {
  List.filled_by(128, code => Char(u8(code)))
    + "\u{85}\u{a0}\u{ad}\u{2003}\u{200b}\u{200e}\u{2028}\u{3000}\u{3164}\u{feff}".char_list()
}

test "a column is either read or refused, and only spaces and tabs pad its name" {
  for stray in strays() {
    for name in ["{stray}note", "note{stray}", " {stray}\tnote", "note {stray} "] {
      notes = notes_under([name]) catch _ { [] }
      expect notes == (if stray is ' ' | '\t' { [some("kept")] } else { [] })
    }
  }
}

test "a second column with a padded name doesn't go unread" {
  for stray in strays() {
    expect notes_under(["note", "note{stray}"]) fails Mistake { .. }
  }
}

test "an unknown column is named in characters that can be seen" {
  for stray in strays().filter(c => c is not ' ' | '\t') {
    _ = notes_under([" note{stray}"]) catch mistake {
      (_, some(shown)) = "{mistake}".cut_text("unknown column \"note") else panic("it's named")
      expect shown.size > 1 and shown.bytes.all(byte => byte is '!'..='~')
    }
  }

  expect notes_under(["\u{a0}note"]) fails Mistake {
    line: 1,
    message: `unknown column "\u{00a0}note"`,
  }

  expect notes_under(["größe in kB"]) fails Mistake {
    line: 1,
    message: "unknown column \"größe in kB\"",
  }
}
