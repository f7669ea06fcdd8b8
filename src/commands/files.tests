// How the two files are read, written back and refused.
import server/scenarios { CommandResult, run_command }
import ../main { refusal, with_files }
import ./offices { crowded_draft, evening_exams, exams_and_crowns, fixed_office, long_exams }

test "a comment in a draft with CR line ends doesn't swallow the bookings after it" with scenarios {
  with_files(fixed_office, "09:00 exam  # a regular\r09:30 exam\r10:00 exam\r", () => {
    expect run_command("revise office draft --days 1 --template-only")
      == CommandResult { stdout: "09:00 exam\n09:30 exam\n10:00 exam\n" }
  })
}

test "a saved template keeps each name, fixed and range" with scenarios {
  draft = """
    9:00 crown for 佐藤 fixed
    9:00  exam for 伊藤 window 10:20-10:40  9:00-9:00 # by phone
    """
  with_files(exams_and_crowns, draft, () => {
    expect run_command("revise office draft --days 10 --template-only") == CommandResult {
      stdout: """
        09:00 crown for 佐藤 fixed
        10:30 exam for 伊藤 window 10:20-10:40 09:00-09:00

        """,
    }
  })
}

test "a saved template spells each patient as the draft did" with scenarios {
  office = long_exams.replace("look 50", "N₂O ５０")
  draft = """
    #book#2
    ０９：００　exam for \u{fa19}田 ｆｉｘｅｄ　＃電話#2
    10:00 exam for ｻﾄｳ② #2 fixed
    """
  with_files(office, draft, () => {
    expect run_command("revise office draft --days 10 --template-only")
      == CommandResult { stdout: "09:00 exam for \u{fa19}田 fixed\n10:00 exam for ｻﾄｳ②\n" }
  })
}

test "a circled digit is the ordinary one, in a visit's name and in a length" with scenarios {
  office = long_exams.replace("exam", "根管治療①").replace("look 50", "treat ㉚")
  with_files(office, "09:00 根管治療① for O´Brien # by phone\r09:30 根管治療1\r", () => {
    expect run_command("timeline office draft") == CommandResult {
      stdout: """
        09:00 根管治療1 for O´Brien: on time, chair 1
          09:00-09:30  treat (dentist)
        09:30 根管治療1: on time, chair 1
          09:30-10:00  treat (dentist)

        """,
    }
  })
}

// The kinds of character that have another form in NFKC.
table Variant        | first: u32 | count: u32 {
  variant_kanji      | 0xf900     | 366
  radical            | 0x2f00     | 214
  half_width_kana    | 0xff66     | 58
  full_width_letter  | 0xff21     | 26
  circled_number     | 0x2460     | 20
  subscript_digit    | 0x2080     | 10
  ligature           | 0xfb00     | 7
  combining_accent   | 0x300      | 5
  spacing_accent     | 0xb4       | 1
  spacing_voice_mark | 0x309b     | 2
}

test "every command prints a patient's name just as it was typed" (letters: List<(Variant, u16)>)
    with scenarios {
  var name = "Abe"
  for (kind, offset) in letters {
    name.push_char(Char.of(kind.first + offset % kind.count) else panic("it's a character"))
  }

  with_files(long_exams, "09:00 exam for {name}\n", () => {
    for command in [
      "timeline",
      "replay --days 1",
      "revise --days 1",
      "revise --days 1 --template-only",
    ] {
      output = run_command("{command} office draft").stdout
      expect output.replace(":", " ").words().has(name)
    }
  })
}

test "two spellings of one name are still one patient" with scenarios {
  with_files(long_exams, "09:00 exam for サトウ\n10:00 exam for ｻﾄｳ\n", () => {
    expect run_command("replay office draft --days 10")
      == refusal(`draft:2: "サトウ" is booked twice`)
  })
}

test "bad input is refused, with its file and line" with scenarios {
  with_files(fixed_office, "09:00 exam\n09:05 exam\n", () => {
    expect run_command("timeline office draft")
      == refusal("draft:2: 09:05 isn't on the 10-minute grid")
  })
}

test "a mistake that's on no one line is refused with just its file" with scenarios {
  with_files("", crowded_draft, () => {
    expect run_command("timeline office draft") == refusal(`office: there's no "hours" line`)
  })
}

test "a booking after lunch is refused unless it's on a grid that starts then" with scenarios {
  with_files(evening_exams, "20:30 exam\n22:00 exam\n", () => {
    expect run_command("replay office draft")
      == refusal("draft:2: 22:00 isn't on the 30-minute grid")
  })
}

test "a booking outside its own window is refused, with its file and line" with scenarios {
  draft = "09:00 exam for Sato\n10:00 exam for Ito window 09:00-09:59 10:01-11:00\n"
  with_files(exams_and_crowns, draft, () => {
    expect run_command("replay office draft") == refusal("draft:2: 10:00 is outside Ito's window")
  })
}

test "a # that's joined to a patient's name is refused, with its file and line" with scenarios {
  with_files(long_exams, "09:00 exam for Ito fixed\n09:00 exam for Sato#2 fixed\n", () => {
    expect run_command("revise office draft --days 10 --template-only")
      == refusal(`draft:2: "Sato#2" has a # in it, but a comment needs a space before it`)
  })
}

test "a full-width # that's joined to a set's name is refused too" with scenarios {
  sets = "set basic count 1 sterilize 10\nset scaler count 1 sterilize 10\n"
  office = long_exams.replace("visit", sets + "visit").replace("dentist", "dentist basic＃2 scaler")
  with_files(office, "09:00 exam\n", () => {
    expect run_command("replay office draft --days 10")
      == refusal(`office:10: "basic＃2" has a # in it, but a comment needs a space before it`)
  })
}

test "a length with a superscript digit is refused, with its file and line" with scenarios {
  with_files(long_exams.replace("look 50", "look 5²"), "09:00 exam\n", () => {
    wanted = "minutes from 1 to 1440, such as 10, or shortest-usual-longest, such as 5-10-20"
    expect run_command("timeline office draft")
      == refusal("office:8: expected {wanted}, but found \"5²\"")
  })
}

test "a damaged office is refused or replayed, and never crashes" (position: u16, new_byte: u8?)
    with scenarios {
  var damaged = copy fixed_office.bytes
  index = Int(position) % damaged.size
  if new_byte is some(byte) { damaged[index] = byte } else { damaged.truncate(index) }
  with_files(damaged, crowded_draft, () => {
    outcome = run_command("{each("timeline", "replay --days 2")} office draft")
    expect outcome.exit_code == if outcome.stdout.is_empty() { 2 } else { 0 }
  })
}
