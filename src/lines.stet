// Splits the manager's files into lines of words, and reads values from those words.
import unicode
import ./clock { Minutes, TimeOfDay }

// Something that's wrong in a file. It has no line if it's about the file as a whole.
pub data Mistake { line: Int?, message: Text }

pub type Percent = Int where 0 <= it <= 100

// The words of one line that haven't been read yet, just as they were typed.
pub type Line { number: Int, words: Deque<Text> }

// Returns the lines that have any words, without their comments.
pub fn split(text: Str) -> List<Line> {
  plain = with_plain_line_ends(text.trim_prefix("\u{feff}"))
  var lines = List<Line>()
  for index, whole_line in plain.lines() {
    var line = Line { number: index + 1, words: Deque() }
    for typed in unicode.words(whole_line) {
      word = plain_form(typed)
      if word.starts_with("#") { break }
      if typed.char_list().any(c => c.is_unsafe_to_print()) {
        fail line.mistake("the line has a control character")
      }

      if word.has('#') {
        fail line.mistake("\"{typed}\" has a # in it, but a comment needs a space before it")
      }

      line.words.push_back(typed)
    }

    if line.has_more() { lines.push(line) }
  }

  lines
}

// Turns full-width digits and signs, which a Japanese keyboard often types, and other variant forms
// into the ordinary ones. An accent that stands alone, such as ´, becomes a space and a mark.
pub fn plain_form(typed: Str) -> Text { unicode.trim(unicode.nfkc(typed)) }

// The plain form of 5² is 52, which isn't what anyone means.
fn has_superscript_or_subscript_digit(typed: Str) -> Bool {
  typed.char_list().any(c => c is '⁰' | '¹' | '²' | '³' | '⁴'..='⁹' | '₀'..='₉')
}

// Turns each of Unicode's line ends into LF, so that a comment stops where its line does.
fn with_plain_line_ends(text: Str) -> Text {
  var plain = text.replace("\r\n", "\n")
  for line_end in ["\r", "\u{b}", "\u{c}", "\u{85}", "\u{2028}", "\u{2029}"] {
    plain = plain.replace(line_end, "\n")
  }

  plain
}

pub fn Line.mistake(self, message: Str) -> Mistake { Mistake { line: @number, message } }

pub fn Line.unexpected(self, word: Str, wanted: Str) -> Mistake {
  @mistake("expected {wanted}, but found \"{word}\"")
}

pub fn Line.has_more(self) -> Bool { not @words.is_empty() }

// Takes the next word, just as it was typed. `wanted` describes it, for the message if the line has
// ended.
pub fn Line.typed_word(edit self, wanted: Str) -> Text {
  @words.pop_front() else fail @mistake("expected {wanted}, but the line ends")
}

// Takes the next word, in its plain form.
pub fn Line.word(edit self, wanted: Str) -> Text {
  typed = @typed_word(wanted)
  word = plain_form(typed)
  if word.has(' ') { fail @unexpected(typed, wanted) }  // It wouldn't read back as one word.
  word
}

// Takes the next word, which may have a number in it.
fn Line.value_word(edit self, wanted: Str) -> Text {
  if @words.first() is some(typed) and has_superscript_or_subscript_digit(typed) {
    fail @unexpected(typed, wanted)
  }

  @word(wanted)
}

pub fn Line.keyword(edit self, keyword: Str) {
  word = @word("\"{keyword}\"")
  if word != keyword { fail @unexpected(word, "\"{keyword}\"") }
}

// Takes the next word if it's this one, and returns whether it was.
pub fn Line.optional_keyword(edit self, keyword: Str) -> Bool {
  is_next = @words.first() is some(typed) and plain_form(typed) == keyword
  if is_next { _ = @words.pop_front() }
  is_next
}

pub fn Line.finish(self) {
  if @words.first() is some(typed) { fail @unexpected(plain_form(typed), "the end of the line") }
}

pub fn Line.whole_number(edit self, low: Int, high: Int) -> Int {
  claim if succeeds { low <= result <= high }

  wanted = "a whole number from {low} to {high}"
  word = @value_word(wanted)
  if word.to_int() is some(number) and low <= number <= high { return number }
  fail @unexpected(word, wanted)
}

pub fn Line.minutes(edit self) -> Minutes { @whole_number(0, clock.minutes_per_day) }

pub fn Line.percent(edit self) -> Percent {
  @value("a whole percentage from 0% to 100%", word => {
    Percent.of(try (try word.strip_suffix("%")).to_int())
  })
}

pub fn Line.time(edit self) -> TimeOfDay { @value("a time such as 09:30", clock.parse) }

// Takes the next word, and returns what `parse` makes of it.
pub fn Line.value<T: Plain>(edit self, wanted: Str, parse: fn(Str) -> T?) -> T {
  word = @value_word(wanted)
  parse(word) else fail @unexpected(word, wanted)
}
