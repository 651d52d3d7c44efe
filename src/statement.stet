// One line of a board file, read a word at a time.

pub data Mistake { line_number: Int?, message: Text }

pub type Statement { line_number: Int, words: List<Str>, next: Size = 1 }

fn is_line_break(c: Char) -> Bool { c is '\n'..='\r' | '\u{85}' | '\u{2028}' | '\u{2029}' }

// Splits a file into statements, leaving out comments and blank lines.
pub fn statements(text: Str) -> List<Statement> {
  var found = List<Statement>()
  for index, line in text.trim_prefix("\u{feff}").lines() {
    // Only some editors show a new line here, so there's no telling where a comment ends.
    if line.trim().chars.first_where(is_line_break) is some(stray) {
      code = Int(stray).hex(4).upper_ascii()
      fail Mistake {
        line_number: index + 1,
        message: "there's a stray line break (U+{code}); lines have to end with LF or CR LF",
      }
    }

    words = line.cut('#').0.words().list()
    if not words.is_empty() { found.push(Statement { line_number: index + 1, words }) }
  }

  found
}

pub fn Statement.keyword(self) -> Str { @words[0] }
pub fn Statement.has_more(self) -> Bool { @next < @words.size }

pub fn Statement.mistake(self, message: Str) -> Mistake {
  Mistake { line_number: @line_number, message }
}

fn Statement.expected(self, what: Str) -> Mistake {
  found = if @has_more() { ", not '{@words[@next]}'" } else { "" }
  @mistake("'{@words[@next - 1]}' needs {what}{found}")
}

const name_bytes = ascii_set_where(c => c is 'a'..='z' | 'A'..='Z' | '0'..='9' | '_' | '-')

pub fn Statement.name(edit self) -> Text {
  if not @has_more() or not @words[@next].bytes.all(byte => name_bytes.has(byte)) {
    fail @expected("a name made of letters, digits, _ and -")
  }

  @next += 1
  @words[@next - 1]
}

pub fn Statement.unsigned(edit self, low: u64, high: u64) -> u64 {
  if @has_more() and @words[@next].to_u64() is some(number) and low <= number <= high {
    @next += 1
    return number
  }

  fail @expected("a number from {low} to {high}")
}

pub fn Statement.number(edit self, low: Int, high: Int = Int.max_value()) -> Int {
  Int(@unsigned(u64(low), u64(high)))
}

pub fn Statement.is_at(self, word: Str) -> Bool { @has_more() and @words[@next] == word }

// Reads the next word, if it's this one.
pub fn Statement.accept(edit self, word: Str) -> Bool {
  is_next = @is_at(word)
  if is_next { @next += 1 }
  is_next
}

// Reads a label and its number, as in "line 3".
pub fn Statement.labeled(edit self, label: Str, low: Int, high: Int = Int.max_value()) -> Int {
  if not @accept(label) { fail @expected("'{label}' after it") }
  @number(low, high)
}

// `form` shows how the whole statement is written.
pub fn Statement.finish(self, form: Str) {
  if @has_more() {
    fail @mistake("unexpected '{@words[@next]}'; the form is: {form}")
  }
}
