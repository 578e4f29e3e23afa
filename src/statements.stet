// The syntax that vehicle files and farm drawings share. Each line is a statement such as
// `post left gatepost: 3,4 radius 0.15`, with a kind, a name, points and labelled numbers.
import vectors { Vec2 }

// A mistake in a file. It has no line number if it's about the file as a whole.
pub data Mistake { line_number: Int? = none, message: Text }

pub type Statement {
  pub readonly line_number: Int,
  pub readonly kind: Text,
  pub readonly name: Text,
  pub readonly points: List<Vec2<F64>> = [],
  numbers: Map<Text, F64> = Map(),
}

pub fn Statement.mistake(self, message: Str) -> Mistake {
  Mistake { line_number: @line_number, message }
}

// Returns the number with this label, which has to be there and in range.
pub fn Statement.number(self, label: Str, low: F64, high: F64) -> F64 {
  claim if succeeds { low <= result <= high }

  value = @numbers.get(label) else fail @mistake("{@kind} needs a number for {label}")
  if not (low <= value <= high) { fail @mistake("{label} must be from {low} to {high}") }
  value
}

// Fails if there's a number with any other label, so that a misspelling isn't passed over.
pub fn Statement.allow_only(self, labels: [Str]) {
  for label, _ in @numbers {
    if not labels.has(label) { fail @mistake("{@kind} doesn't take {label}") }
  }
}

fn Statement.parse_number(self, word: Str) -> F64 {
  if word.to_float() is some(value) and value.is_finite() { return value }
  fail @mistake("expected a number, but found '{word}'")
}

fn parse_statement(line_number: Int, line: Str) -> Statement {
  (head, some(values)) = line.cut(':')
    else fail Mistake { line_number, message: "expected a colon, as in 'fence paddock: 0,0 10,0'" }

  words = head.words().list()
  [kind, ..] = words else fail Mistake { line_number, message: "nothing comes before the colon" }
  var statement = Statement { line_number, kind, name: words[1..].join(" ") }
  if statement.name.chars.any(c => c.is_unsafe_to_print()) {
    fail statement.mistake("the name has a character that can't be printed")
  }

  var rest = values.words()
  while rest.next() is some(word) {
    if word.cut(',') is (x, some(y)) {
      statement.points.push(Vec2 { x: statement.parse_number(x), y: statement.parse_number(y) })
    } else {
      value = rest.next() else fail statement.mistake("expected a number after '{word}'")
      if statement.numbers.has(word) { fail statement.mistake("{word} is given twice") }
      statement.numbers[word] = statement.parse_number(value)
    }
  }

  statement
}

// A line ends wherever an editor might show it to, or a comment could hide the lines after it.
fn with_plain_line_endings(text: Str) -> Text {
  var plain = text.replace("\r\n", "\n")
  for ending in ["\r", "\u{b}", "\u{c}", "\u{85}", "\u{2028}", "\u{2029}"] {
    plain = plain.replace(ending, "\n")
  }

  plain
}

// Skips blank lines, and comments, which run from # to the end of the line.
pub fn parse(text: Str) -> List<Statement> {
  var statements = List<Statement>()
  for index, line in with_plain_line_endings(text).lines() {
    (content, _) = line.cut('#')
    if not content.is_blank() { statements.push(parse_statement(index + 1, content)) }
  }

  statements
}
