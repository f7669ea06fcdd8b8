import ./office_file
import ./template_file

fn only_line(text: Str) -> Line { split(text)[0] }

test "blank lines and comments are skipped, but still counted" {
  var lines = split("\u{feff}# heading\r\n\r\n  chairs\t3  # for now\r\n")
  expect lines.size == 1 and lines[0].number == 3
  lines[0].keyword("chairs")
  expect lines[0].whole_number(1, 9) == 3
  lines[0].finish()
}

test "full-width input is read as the ordinary kind" {
  var line = only_line("０９：３０　検診　２０％　＃メモ")
  expect line.time() == 570
  expect line.word("a name") == "検診"
  expect line.percent() == 20
  expect not line.has_more()
}

test "a word whose plain form would be two words is refused" {
  var line = only_line("カ゛ム")
  expect line.word("a name") fails Mistake {
    line: 1,
    message: `expected a name, but found "カ゛ム"`,
  }
}

test "a number has to be whole and in range" {
  var line = only_line(each("0", "10", "-1", "2.5", "two", "99999999999999999999"))
  expect line.whole_number(1, 9) fails Mistake { line: 1, .. }
}

test "a percentage needs its sign and its range" {
  var line = only_line(each("5", "101%", "-1%", "%", "2.5%"))
  expect line.percent() fails Mistake { line: 1, .. }
}

test "a missing word and a spare word are both named" {
  var line = only_line("\ngrid")
  expect line.finish() fails Mistake {
    line: 2,
    message: "expected the end of the line, but found \"grid\"",
  }

  line.keyword("grid")
  expect line.time() fails Mistake {
    line: 2,
    message: "expected a time such as 09:30, but the line ends",
  }
}

expect split("ok\nvisit \u{1b}[2J") fails Mistake { line: 2, .. }

// Everything that Unicode counts as the end of a line.
table LineEnd         | text: Str {
  line_feed           | "\n"
  windows             | "\r\n"
  carriage_return     | "\r"
  vertical_tab        | "\u{b}"
  form_feed           | "\u{c}"
  next_line           | "\u{85}"
  line_separator      | "\u{2028}"
  paragraph_separator | "\u{2029}"
}

data WrittenLine { has_words: Bool, has_comment: Bool, end: LineEnd }

test "every line that's written is read, whatever ends it" (written: List<WrittenLine>) {
  var text = "", wanted = List<(Int, Text)>()
  for index, line in written {
    text.add(if line.has_words { "booking {index}" } else { " " })
    if line.has_comment { text.add(" # a note") }
    text.add(line.end.text)
    if line.has_words { wanted.push((index + 1, "booking {index}")) }
  }

  expect split(text).map(line => (line.number, line.words.map(word => "{word}").join(" ")))
    == wanted
}

table NumberSign | typed: Str {
  ordinary       | "#"
  full_width     | "＃"
  small          | "﹟"
}

table Gap     | typed: Str {
  space       | " "
  tab         | "\t"
  no_break    | "\u{a0}"
  ideographic | "\u{3000}"
}

// A word such as "a", "#a" or "a#a", and the white space after it.
data WrittenWord { leading: NumberSign?, joined: NumberSign?, has_tail: Bool, gap: Gap }

fn WrittenWord.tail(self) -> Str {
  if @has_tail { "2" } else { "" }
}

test "each word before a comment is read whole, or else its line is refused" (
  indent: Gap?,
  written: List<WrittenWord>,
) {
  var text = "first\n{indent?.typed else ""}"
  for word in written {
    text.add("{word.leading?.typed else ""}a{word.joined?.typed else ""}{word.tail()}")
    text.add(word.gap.typed)
  }

  before_comment = written[..written.find_where(word => word.leading is not none) else written.size]
  if before_comment.any(word => word.joined is not none) {
    expect split(text) fails Mistake { line: 2, .. }
  } else {
    expect split(text)[1..].flat_map(line => line.words.map(word => "{word}"))
      == before_comment.map(word => "a{word.tail()}")
  }
}

test "any digit in either file may be full-width, but not superscript or subscript" {
  office_text = """
    hours 09:00-15:00
    lunch 12:00-13:00
    lunch-limit 5 87%
    grid 30
    chairs 2
    hygienists 1
    walk 1
    turnover 4
    overtime-weight 3
    set kit count 2 sterilize 10 restock 60
    visit exam
      missed 8%
      late 25% 1-5-15
      step look 50 dentist
      step rinse 2-3-6 nobody
    """
  draft_text = "09:00 exam\n10:30 exam for Ito window 09:47-10:58 13:26-14:00"
  clinic = office_file.parse(office_text)
  draft = template_file.parse(clinic, draft_text)

  for (_, text) in with_each_digit_from("０１２３４５６７８９", office_text) {
    expect office_file.parse(text) == clinic
  }

  for (_, text) in with_each_digit_from("０１２３４５６７８９", draft_text) {
    expect template_file.parse(clinic, text) == draft
  }

  digits = each("⁰¹²³⁴⁵⁶⁷⁸⁹", "₀₁₂₃₄₅₆₇₈₉")
  for (number, text) in with_each_digit_from(digits, office_text) {
    expect refused_line(() => office_file.parse(text)) == number
  }

  for (number, text) in with_each_digit_from(digits, draft_text) {
    expect refused_line(() => template_file.parse(clinic, text)) == number
  }
}

// Returns each way to write one of the text's digits in another form, with that line's number.
fn with_each_digit_from(digits: Str, text: Str) -> List<(Int, Text)> {
  var texts = List<(Int, Text)>()
  for at, byte in text.bytes {
    digit = byte.to_digit(10) else continue
    line = text[..at].count("\n") + 1
    texts.push((line, "{text[..at]}{digits.char_list()[digit]}{text[at + 1..]}"))
  }

  texts
}

fn refused_line<T>(parse: fn() -> T fails Mistake) -> Int? {
  _ = parse() catch mistake { return mistake.line }
  none
}
