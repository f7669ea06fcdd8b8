import ./samples

test "a wait is long once its parts add up to more than 15 minutes" {
  clinic = samples.short_day("chairs 2\nhygienists 0\nvisit a\nstep look 15 dentist")
  plan = samples.bookings(clinic, "09:00 a, 09:00 a, 09:10 a")
  forecast = rehearse(clinic, plan, luck.draw_days(clinic, plan, 1, 2))
  expect forecast.by_booking.map(waiting => (waiting.minutes(), waiting.long_waits))
    == [(0, 0), (30, 0), (40, 2)]
  expect forecast.by_booking[2].minutes_for(:chair) == 10
  expect forecast.by_booking[2].main_cause() == :dentist
  expect forecast.by_booking[0].main_cause() is none
}

test "the totals agree with each other, and with what the search scores" (seed: u32) {
  (clinic, plan) = samples.invented(seed)
  days = luck.draw_days(clinic, plan, seed, 5)
  forecast = rehearse(clinic, plan, days)
  expect forecast.outcomes == score.outcomes(clinic, plan, days)
  expect forecast.everyone.minutes() == forecast.outcomes.sum(outcome => outcome.waiting)
  expect forecast.everyone.minutes() == forecast.by_booking.sum(waiting => waiting.minutes())
  expect forecast.everyone.patients
    == days.sum(each => each.by_type.sum(patients => patients.count(patient => patient.comes)))
}
