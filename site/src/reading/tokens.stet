// Cuts a line of a diary into numbers, words and signs.

pub type Kind = number | word | sign

// `text` is in lower case, with a plain hyphen. `start` and `end` are byte offsets into the line.
pub data Token { kind: Kind, text: Text, start: Int, end: Int }

pub data Line { text: Text, tokens: List<Token> }

pub fn Line.new(text: Str) -> Line {
  var tokens = List<Token>(), start = 0
  for char in text.chars {
    spelling = if is_hyphen(char) { "-" } else { "{char}".lower_ascii() }
    end = start + "{char}".size
    if kind_of(char) is some(kind) {
      if edit tokens.last() is some(last)
          and last.end == start
          and last.kind == kind
          and kind != :sign {
        last.text.add(spelling)
        last.end = end
      } else {
        tokens.push(Token { kind, text: spelling, start, end })
      }
    }

    start = end
  }

  var line = Line { text, tokens }
  for index in reverse 1..line.tokens.size { line.join_meridiem(index) }
  line
}

// Makes "p.m." after a number into the word "pm". Its last stop is left if it ends a sentence too.
fn Line.join_meridiem(edit self, index: Int) {
  is_dotted = @at(index) is "a" | "p" and @at(index + 1) == "." and @at(index + 2) == "m"
  if not is_dotted or @tokens[index - 1].kind != :number { return }
  next = if index + 4 < @tokens.size { @quote(index + 4, index + 5) } else { "" }
  starts_sentence = next != next.lower_ascii() and next != next.upper_ascii()
  end = if @at(index + 3) == "." and not starts_sentence { index + 4 } else { index + 3 }
  @tokens[index].text.push('m')
  @tokens[index].end = @tokens[end - 1].end
  @tokens.remove_range(index + 1, end)
}

// A PDF or a word processor may give any of these for a hyphen.
fn is_hyphen(char: Char) -> Bool {
  char is '\u{ad}' | '\u{2010}'..='\u{2012}' | '\u{2015}' | '\u{2212}' | '\u{ff0d}'
}

// Spaces belong to no token. Text from a PDF or a web page often has the no-break kind.
fn kind_of(char: Char) -> Kind? {
  match char {
    ' ' | '\t' | '\r' | '\u{a0}' | '\u{2000}'..='\u{200b}' | '\u{202f}' | '\u{3000}' | '\u{feff}' =>
      none
    '0'..='9' => :number
    '\u{2010}'..='\u{2bff}' | '\u{ff0d}' => :sign
    'a'..='z' | 'A'..='Z' | '\u{c0}'..='\u{10ffff}' => :word
    else => :sign
  }
}

// The text of a token, which is empty beyond either end of the line.
pub fn Line.at(self, index: Int) -> Str {
  token = @tokens.get(index) else return ""
  token.text
}

pub fn Line.has_one_of(self, index: Int, choices: [Text]) -> Bool {
  choices.any(choice => choice == @at(index))
}

// The value of a token that's a number with this many digits.
pub fn Line.number(self, index: Int, fewest: Int, most: Int) -> Int? {
  if not (fewest <= @at(index).size <= most) { return none }
  @at(index).parse_digits(10)
}

// The spaces between a token and the one before it, or none if either is missing.
pub fn Line.gap_before(self, index: Int) -> Str? {
  @text.slice((try @tokens.get(index - 1)).end, (try @tokens.get(index)).start)
}

pub fn Line.is_joined(self, index: Int) -> Bool { @gap_before(index) == "" }

// The tokens from `first` up to `end` as they were written, with single spaces.
pub fn Line.quote(self, first: Int, end: Int) -> Text {
  var quoted = ""
  for index in first..end {
    if index > first and not @is_joined(index) { quoted.push(' ') }
    quoted.add(@text[@tokens[index].start..@tokens[index].end])
  }

  quoted
}

test "a line is cut into numbers, words and signs" {
  line = Line("14:15–1530hrs\u{a0} Café  shut")
  expect line.tokens.map(token => token.text)
    == ["14", ":", "15", "–", "1530", "hrs", "café", "shut"]
  expect line.quote(4, 8) == "1530hrs Café shut"
  expect line.number(4, 4, 4) == 1530 and line.number(0, 4, 4) is none and line.at(-1) == ""
}
