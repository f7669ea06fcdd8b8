import ./samples

fn two_types() -> Office {
  samples.short_day("""
    chairs 1
    hygienists 0
    visit exam
      step look 5 dentist
    visit 根管治療
      step treat 30 dentist
    """)
}

test "bookings are put in order, and read back as they were written" {
  clinic = two_types()
  draft = parse(clinic, "12:00 exam\n9:10 根管治療  # a note\n09:10 exam\n09:10 exam")
  expect draft.file_text(clinic) == "09:10 exam\n09:10 exam\n09:10 根管治療\n12:00 exam\n"
  expect parse(clinic, draft.file_text(clinic)) == draft
}

test "a booking that's off the grid is refused, with the reason" {
  (time, message) = each(
    ("08:50", "08:50 is outside opening hours"),
    ("13:00", "13:00 is outside opening hours"),
    ("11:00", "11:00 is during lunch"),
    ("11:50", "11:50 is during lunch"),
    ("09:05", "09:05 isn't on the 10-minute grid"),
  )
  _ = parse(two_types(), "09:00 exam\n{time} exam") catch e {
    expect e == Mistake { line: 2, message }
    return
  }

  panic("it was accepted")
}

test "an unknown visit, a spare word and an empty draft are refused" {
  expect parse(two_types(), "09:00 crown") fails Mistake {
    line: 1,
    message: `the office has no visit called "crown"`,
  }

  expect parse(two_types(), "09:00 exam Sato") fails Mistake { line: 1, .. }
  expect parse(two_types(), "# nothing yet") fails Mistake { line: none, .. }
}
