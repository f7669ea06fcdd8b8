import ./samples

fn unreliable_patients() -> Office {
  samples.short_day("""
    chairs 1
    hygienists 0
    visit exam
      missed 10%
      late 25% 5-10-30
      step look 3-5-9 dentist
    visit filling
      step drill 10-20-40 dentist
    """)
}

// Whether a count is within four standard deviations of what these odds would give.
fn is_near(count: Int, draws: Int, odds: F64) -> Bool {
  (F64(count) - F64(draws) * odds).abs() <= 4.0 * (F64(draws) * odds * (1.0 - odds)).sqrt()
}

test "lengths have a triangular distribution" {
  var rng = random.new(1)
  spread = Spread { shortest: 4, usual: 5, longest: 8 }
  lengths = List.filled_by(30_000, _ => draw_length(edit rng, spread))
  for (length, weight) in [(4, 0.5), (5, 1.0), (6, 0.75), (7, 0.5), (8, 0.25)] {
    expect is_near(lengths.count(drawn => drawn == length), 30_000, weight / 3.0)
  }
}

test "patients miss visits and come late as often as the office says" {
  clinic = unreliable_patients()
  plan = samples.bookings(clinic, "09:00 exam, 09:10 filling")
  days = List.filled_by(10_000, number => draw(clinic, plan, 1, number))
  exams = days.map(day => day.by_type[0][0])
  expect is_near(exams.count(patient => not patient.comes), 10_000, 0.10)
  expect is_near(exams.count(patient => patient.lateness > 0), 10_000, 0.25)
  expect exams.all(patient => patient.lateness == 0 or 5 <= patient.lateness <= 30)
  expect days.all(day => day.by_type[1][0].comes and day.by_type[1][0].lateness == 0)
}

test "luck depends on the seed and the day, but not on the booked times" {
  clinic = unreliable_patients()
  plan = samples.bookings(clinic, "09:00 exam, 09:10 filling, 09:30 filling, 10:00 exam")
  moved = samples.bookings(clinic, "09:00 filling, 10:10 exam, 12:00 exam, 12:30 filling")
  expect draw(clinic, plan, 1, 1) == draw(clinic, moved, 1, 1)
  expect draw(clinic, plan, 1, 1) != draw(clinic, plan, 1, 2)
  expect draw(clinic, plan, 1, 1) != draw(clinic, plan, 2, 1)
}

test "taking away lateness or varying lengths leaves the rest of a day's luck" (seed: u32) {
  clinic = unreliable_patients()
  day = draw(clinic, samples.bookings(clinic, "09:00 exam, 09:10 filling"), seed, 1)
  for (visit_type, usual) in [(0, 5), (1, 20)] {
    drawn = day.by_type[visit_type][0]
    expect day.on_time().by_type[visit_type] == [PatientLuck { ..drawn, lateness: 0 }]
    expect day.at_usual_lengths(clinic).by_type[visit_type]
      == [PatientLuck { ..drawn, lengths: [usual] }]
  }
}

test "two patients of one type have luck of their own" {
  clinic = unreliable_patients()
  days = draw_days(clinic, samples.bookings(clinic, "09:00 exam, 09:10 exam"), 1, 10_000)
  both_miss = days.count(day => day.by_type[0].all(patient => not patient.comes))
  both_late = days.count(day => day.by_type[0].all(patient => patient.lateness > 0))
  expect is_near(both_miss, 10_000, 0.10 * 0.10) and is_near(both_late, 10_000, 0.25 * 0.25)
}

test "lateness and lengths reach both ends of their own ranges, and go no further" {
  clinic = unreliable_patients()
  days = draw_days(clinic, samples.bookings(clinic, "09:00 exam, 09:10 filling"), 1, 10_000)
  lateness = days.map(day => day.by_type[0][0].lateness).filter(minutes => minutes > 0)
  expect lateness.min() == 5 and lateness.max() == 30

  for (visit_type, shortest, longest) in [(0, 3, 9), (1, 10, 40)] {
    lengths = days.map(day => day.by_type[visit_type][0].lengths[0])
    expect lengths.min() == shortest and lengths.max() == longest
  }
}
