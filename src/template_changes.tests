import ./samples { exam_and_root_canal }

fn exam_at(start: TimeOfDay) -> Booking { Booking { start, visit_type: 0 } }

fn treatment_at(start: TimeOfDay) -> Booking { Booking { start, visit_type: 1 } }

test "a shift moves one booking, and a swap trades the times of two" {
  clinic = exam_and_root_canal()
  draft = samples.bookings(clinic, "09:00 exam, 09:00 exam, 10:00 根管治療")
  expect draft.changed(:shift(exam_at(540), 720))
    == samples.bookings(clinic, "09:00 exam, 10:00 根管治療, 12:00 exam")
  expect draft.changed(:swap(exam_at(540), treatment_at(600)))
    == samples.bookings(clinic, "09:00 exam, 09:00 根管治療, 10:00 exam")
}

test "a change can't leave the grid, or move a booking that isn't there" {
  draft = samples.bookings(exam_and_root_canal(), "09:00 exam, 10:00 根管治療")
  expect draft.changed(:shift(exam_at(540), each(530, 545, 660, 780))) is none
  expect draft.changed(:shift(exam_at(600), 550)) is none
  expect draft.changed(:swap(exam_at(540), treatment_at(610))) is none
}

test "a slide moves a run of bookings by one slot, but never into lunch" {
  clinic = exam_and_root_canal()
  draft = samples.bookings(clinic, "09:00 exam, 09:30 exam, 10:00 exam, 10:50 exam, 12:10 exam")
  expect draft.changed(:slide(Slide { first: 570, last: 600, is_later: true }))
    == samples.bookings(clinic, "09:00 exam, 09:40 exam, 10:10 exam, 10:50 exam, 12:10 exam")
  expect draft.changed(:slide(Slide { first: 600, last: 650, is_later: false }))
    == samples.bookings(clinic, "09:00 exam, 09:30 exam, 09:50 exam, 10:40 exam, 12:10 exam")
  expect draft.changed(:slide(Slide { first: 600, last: 650, is_later: true })) is none
  expect draft.changed(:slide(Slide { first: 540, last: 570, is_later: false })) is none
}

test "a booking can be shifted to just the slots that its line allows" {
  (rest, allowed) = each(
    ("fixed", "09:30"),
    ("window 09:30-09:50", "09:30 09:40 09:50"),
    ("window 10:45-12:05 09:30-09:30 00:00-09:09", "09:00 09:30 10:50 12:00"),
  )
  draft = samples.bookings(exam_and_root_canal(), "09:30 exam for Ito {rest}")
  times = draft.hours.slots().filter(to => draft.changed(:shift(draft.bookings[0], to)) is not none)
  expect times.map(clock.format).join(" ") == allowed
}

test "a swap has to suit both patients, and a slide leaves behind those whom it doesn't suit" {
  clinic = exam_and_root_canal()
  draft = samples.bookings(clinic, "09:00 exam for Abe fixed, 09:00 exam, 09:30 根管治療 for Ito")
  [_, abe, ito] = draft.bookings else panic("there are three")
  expect draft.changed(:swap(abe, ito)) is none and draft.changed(:swap(ito, abe)) is none
  expect draft.changed(:slide(Slide { first: 540, last: 570, is_later: true }))
    == samples.bookings(clinic, "09:00 exam for Abe fixed, 09:10 exam, 09:40 根管治療 for Ito")
}
