// Whom a booking is for, and when they can come. That's the end of a draft's line, as in
// "for Kato window 09:30-11:00 16:00-17:00".
import ./clock { TimeOfDay }
import ./lines { Line }

pub data Patient {
  name: Text,        // just as it was typed, for printing
  plain_name: Text,  // for comparing and ordering, so that ｻﾄｳ and サトウ are one patient
  availability: Availability,
}

pub type Availability = any_time | fixed(TimeOfDay) | window(List<TimeRange>)

// Both ends are included.
pub data TimeRange { first: TimeOfDay, last: TimeOfDay }

pub fn Patient.can_come_at(self, time: Int) -> Bool {
  match @availability {
    :any_time => true
    :fixed(booked) => time == booked
    :window(ranges) => ranges.any(range => range.first <= time <= range.last)
  }
}

// Reads the rest of the line of a booking at `start`.
pub fn parse(edit line: Line, start: TimeOfDay) -> Patient {
  word = line.word("\"for\" and a name")
  if word != "for" { fail line.unexpected(word, "\"for\" and a name") }

  name = line.typed_word("a name")
  plain_name = lines.plain_form(name)
  if plain_name == "fixed" or plain_name == "window" { fail line.unexpected(plain_name, "a name") }

  patient = Patient { name, plain_name, availability: parse_availability(edit line, start) }
  line.finish()
  if not patient.can_come_at(start) {
    fail line.mistake("{clock.format(start)} is outside {patient.name}'s window")
  }

  patient
}

fn parse_availability(edit line: Line, start: TimeOfDay) -> Availability {
  if not line.has_more() { return :any_time }

  wanted = "\"fixed\" or \"window\""
  word = line.word(wanted)
  match word {
    "fixed" => :fixed(start)
    "window" => {
      var ranges: List<TimeRange> = [parse_range(edit line)]
      while line.has_more() { ranges.push(parse_range(edit line)) }
      :window(ranges)
    }
    else => fail line.unexpected(word, wanted)
  }
}

fn parse_range(edit line: Line) -> TimeRange {
  range = line.value("a range such as 09:30-11:00", word => {
    (first, some(last)) = word.cut('-') else return none
    TimeRange { first: try clock.parse(first), last: try clock.parse(last) }
  })

  if range.last < range.first {
    fail line.mistake("{range.file_text()} ends before it starts")
  }

  range
}

// Writes the patient in the form that `parse` reads.
pub fn Patient.file_text(self) -> Text {
  match @availability {
    :any_time => "for {@name}"
    :fixed(_) => "for {@name} fixed"
    :window(ranges) => "for {@name} window {ranges.map(range => range.file_text()).join(" ")}"
  }
}

fn TimeRange.file_text(self) -> Text { "{clock.format(@first)}-{clock.format(@last)}" }
