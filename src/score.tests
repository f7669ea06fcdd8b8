import ./samples

fn outcome_of(bookings: Str) -> Outcome {
  clinic = samples.one_chair("25", weight: 4)
  plan = samples.bookings(clinic, bookings)
  outcomes(clinic, plan, [luck.draw(clinic, plan, 1, 1)])[0]
}

fn overruns(minutes: [Int]) -> List<Outcome> {
  minutes.map(lunch_overrun => Outcome { lunch_overrun })
}

test "the morning is measured against lunch, and the whole day against closing" {
  expect outcome_of("09:00 a, 12:00 a") == Outcome {}
  expect outcome_of("10:40 a, 10:50 a, 12:50 a, 12:50 a") == Outcome {
    waiting: 15 + 25,
    lunch_overrun: 30,
    overtime: 40,
    stayed_into_lunch: 5 + 30,
    stayed_after_closing: 15 + 40,
  }
}

test "late finishes are weighted, and waiting isn't" {
  days = [
    Outcome { waiting: 15, lunch_overrun: 20, overtime: 1 },
    Outcome { waiting: 1, lunch_overrun: 0, overtime: 0 },
  ]
  expect cost(samples.one_chair("25", weight: 4), days) == 16 + 4 * 21
}

test "the lunch limit may be met exactly, but isn't rounded" {
  expect keeps_lunch(LunchLimit { minutes: 10, share: 75 }, overruns([10, 10, 0, 60]))
  expect not keeps_lunch(LunchLimit { minutes: 10, share: 75 }, overruns([10, 11, 0, 60]))
  expect not keeps_lunch(LunchLimit { minutes: 10, share: 67 }, overruns([0, 0, 11]))
  expect not keeps_lunch(LunchLimit { minutes: 0, share: 100 }, overruns([0, 0, 1]))
  expect keeps_lunch(LunchLimit { minutes: 0, share: 0 }, overruns([60]))
}

test "a morning patient is one who's booked before lunch, however late they come" {
  clinic = samples.short_day("chairs 1\nhygienists 0\nvisit a\nlate 100% 15\nstep look 5 dentist")
  (booking, overrun) = each(("10:40 a", 0), ("10:50 a", 10), ("12:00 a", 0))
  plan = samples.bookings(clinic, booking)
  expect outcomes(clinic, plan, [luck.draw(clinic, plan, 1, 1)])
    == [Outcome { lunch_overrun: overrun, stayed_into_lunch: overrun }]
}

test "a morning patient who comes after closing runs over both lunch and closing" {
  clinic = samples.short_day("chairs 1\nhygienists 0\nvisit a\nlate 100% 140\nstep look 5 dentist")
  plan = samples.bookings(clinic, "10:50 a")
  expect outcomes(clinic, plan, [luck.draw(clinic, plan, 1, 1)]) == [
    Outcome { lunch_overrun: 135, overtime: 15, stayed_into_lunch: 135, stayed_after_closing: 15 },
  ]
}
