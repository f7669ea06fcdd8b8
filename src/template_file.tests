import ./samples { exam_and_root_canal }

test "bookings are put in order, and read back as they were written" {
  clinic = exam_and_root_canal()
  draft = parse(clinic, "12:00 exam\n9:10 根管治療  # a note\n09:10 exam\n09:10 exam")
  expect format(clinic, draft) == "09:10 exam\n09:10 exam\n09:10 根管治療\n12:00 exam\n"
  expect parse(clinic, format(clinic, draft)) == draft
}

test "names, fixed and ranges are written tidily, and read back" {
  clinic = exam_and_root_canal()
  draft = parse(clinic, """
    10:00  exam  for  Kato  window  12:05-24:00  9:00-10:00  9:30-9:30  # by phone
    ９：３０　exam　for　伊藤　fixed
    9:00 exam for Sato
    """)
  expect format(clinic, draft) == """
    09:00 exam for Sato
    09:30 exam for 伊藤 fixed
    10:00 exam for Kato window 12:05-24:00 09:00-10:00 09:30-09:30

    """
  expect parse(clinic, format(clinic, draft)) == draft
}

test "the order of a draft's lines makes no difference" (seed: u32) {
  (clinic, draft) = samples.invented_with_names(seed)
  expect parse(clinic, format(clinic, draft).lines().reversed().join("\n")) == draft
}

test "a booking that's off the grid is refused, with the reason" {
  (time, message) = each(
    ("08:50", "08:50 is outside opening hours"),
    ("13:00", "13:00 is outside opening hours"),
    ("11:00", "11:00 is during lunch"),
    ("11:50", "11:50 is during lunch"),
    ("09:05", "09:05 isn't on the 10-minute grid"),
  )
  _ = parse(exam_and_root_canal(), "09:00 exam\n{time} exam") catch e {
    expect e == Mistake { line: 2, message }
    return
  }

  panic("it was accepted")
}

test "an unknown visit, a spare word and an empty draft are refused" {
  expect parse(exam_and_root_canal(), "09:00 crown") fails Mistake {
    line: 1,
    message: `the office has no visit called "crown"`,
  }

  expect parse(exam_and_root_canal(), "09:00 exam Sato") fails Mistake { line: 1, .. }
  expect parse(exam_and_root_canal(), "# nothing yet") fails Mistake { line: none, .. }
}

test "a mistake in a name or a range is refused, with the reason" {
  (rest, message) = each(
    ("for Sato", `"Sato" is booked twice`),
    ("for Ｓａｔｏ fixed", `"Sato" is booked twice`),
    ("for", "expected a name, but the line ends"),
    ("for fixed", `expected a name, but found "fixed"`),
    ("for ｆｉｘｅｄ", `expected a name, but found "fixed"`),
    ("for window 09:00-11:00", `expected a name, but found "window"`),
    ("fixed", `expected "for" and a name, but found "fixed"`),
    ("window 09:00-11:00", `expected "for" and a name, but found "window"`),
    ("for Ito Ken", `expected "fixed" or "window", but found "Ken"`),
    ("for Ito window", "expected a range such as 09:30-11:00, but the line ends"),
    ("for Ito window 10:00", `expected a range such as 09:30-11:00, but found "10:00"`),
    ("for Ito window 10:00-", `expected a range such as 09:30-11:00, but found "10:00-"`),
    ("for Ito window 9:00-11:00 fixed", `expected a range such as 09:30-11:00, but found "fixed"`),
    ("for Ito fixed window 09:00-11:00", `expected the end of the line, but found "window"`),
    ("for Ito window 09:00-11:00 12:01-12:00", "12:01-12:00 ends before it starts"),
    ("for Ito window 09:00-09:59 10:01-11:00", "10:00 is outside Ito's window"),
  )
  _ = parse(exam_and_root_canal(), "12:00 根管治療 for Sato\n10:00 exam {rest}") catch e {
    expect e == Mistake { line: 2, message }
    return
  }

  panic("it was accepted")
}
