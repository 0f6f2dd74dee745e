// Tells the user which columns of the input files weren't read.
import system
import unicode

// The headings that were ignored in one file, which may be none.
pub data Ignored { file: Text, headings: List<Text> }

// A heading comes from a file, and could hold color codes that hide the rest of the line. Log.line
// shows those as escapes, while io.print_error would pass them on to the terminal.
pub fn print(ignored: [Ignored]) {
  for Ignored { file, headings } in ignored {
    if headings.is_empty() { continue }

    quoted = headings.map(heading => "'{on_one_line(heading)}'")
    notice = "{file}: ignored columns: {quoted.join(", ")}"
    Log.line("boardcheck: {system.unquoted_line(notice)}")
  }
}

fn on_one_line(text: Str) -> Text {
  unicode.split_where(text.replace("\r\n", "\n"), is_line_break).join(" ")
}

fn is_line_break(c: Char) -> Bool { c is '\n'..='\r' | '\u{85}' | '\u{2028}' | '\u{2029}' }
