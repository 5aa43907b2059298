// The lines, names and numbers that job files and rack files have in common.
import unicode
import ./job { Count, Length, max_count, max_length }

// A mistake in the file as a whole has no line.
pub data Mistake { line: Int?, message: Text }

// A line that isn't blank or a comment.
pub data Line { number: Int, words: List<Str> }

// A line such as "4 x 720 Door stile". The label may be empty.
pub data Entry { count: Count, length: Length, label: Text }

// Splits each line only when it's reached, so that a whole file's words are never in memory.
pub type Lines { rest: Str?, number: Int = 0 }

pub Lines is Iterator {
  fn next(edit self) -> Line? {
    while @rest is some(text) {
      (content, rest) = cut_line(text)
      @rest = rest
      @number += 1
      words = unicode.words(content)
      if words.first() is some(first) and not first.starts_with("#") {
        return Line { number: @number, words }
      }
    }

    none
  }
}

// Returns the first line, and whatever follows its ending.
fn cut_line(text: Str) -> (Str, Str?) {
  (line, rest) = unicode.split_prefix_where(text, char => not ends_line(char))
  if rest.is_empty() { return (line, none) }
  ending = if rest.starts_with("\r\n") { "\r\n" } else { rest.first_chars(1) }
  (line, rest.strip_prefix(ending))
}

// `unicode.words` takes any of these for a space, which would run two lines together.
fn ends_line(char: Char) -> Bool {
  char is '\n' | '\r' | '\u{b}' | '\u{c}' | '\u{85}' | '\u{2028}' | '\u{2029}'
}

// A control character on any line is reported before any other mistake.
pub fn lines(text: Str) -> Lines {
  content = text.trim_prefix("\u{feff}")
  is_plain = content.bytes.all(byte => byte is ' '..='~' | '\n')
  if not is_plain {
    for line in (Lines { rest: content }) {
      if line.words.any(word => word.char_list().any(char => char.is_unsafe_to_print())) {
        fail line.mistake("the line has a control character")
      }
    }
  }

  Lines { rest: content }
}

pub fn Line.mistake(self, message: Str) -> Mistake { Mistake { line: @number, message } }

// Returns the words after the keyword.
pub fn Line.name(self) -> Text {
  if @words.size < 2 { fail @mistake("a name is missing") }
  @words[1..].join(" ")
}

// Reads the word at `index` as a length.
pub fn Line.length(self, index: Size) -> Length {
  require index < @words.size

  word = @words[index]
  length = parse_length(word)
    else fail @mistake("expected whole millimeters from 1 to {max_length}, but found \"{word}\"")
  if @words.get(index + 1) is some(next) and is_split_length(word, next) {
    fail @mistake("\"{word} {next}\" looks like one length, so write it without the space")
  }

  length
}

fn parse_length(digits: Str) -> Length? { Length.of(try digits.parse_digits(10)) }

// Whether the words could be one length with a space after its thousands, as in "1 200".
fn is_split_length(word: Str, next: Str) -> Bool {
  (digits, _) = unicode.split_prefix_where(next, char => char.is_digit())
  digits.size == 3 and parse_length("{word}{digits}") is not none
}

// Returns none if the line is of another kind.
pub fn Line.entry(self) -> Entry? {
  [digits, "x", _, ..] = @words else return none
  if digits == "wood" or digits == "grain" { return none }  // A name can begin with "x".
  if digits.parse_digits(10) is some(number) and Count.of(number) is some(count) {
    return Entry { count, length: @length(2), label: @words[3..].join(" ") }
  }

  fail @mistake("expected a count from 1 to {max_count}, but found \"{digits}\"")
}

pub fn Line.lacks_wood(self) -> Mistake { @mistake("name the wood first, as in \"wood Oak\"") }
