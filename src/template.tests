import ./samples { exam_and_root_canal }
import ./template_file

fn exam_at(start: TimeOfDay) -> Booking { Booking { start, visit_type: 0 } }

fn treatment_at(start: TimeOfDay) -> Booking { Booking { start, visit_type: 1 } }

test "a shift moves one booking, and a swap trades the times of two" {
  clinic = exam_and_root_canal()
  draft = samples.bookings(clinic, "09:00 exam, 09:00 exam, 10:00 根管治療")
  expect draft.changed(:shift(exam_at(540), 720))
    == samples.bookings(clinic, "09:00 exam, 10:00 根管治療, 12:00 exam")
  expect draft.changed(:swap(exam_at(540), treatment_at(600)))
    == samples.bookings(clinic, "09:00 exam, 09:00 根管治療, 10:00 exam")
}

test "a change can't leave the grid, or move a booking that isn't there" {
  draft = samples.bookings(exam_and_root_canal(), "09:00 exam, 10:00 根管治療")
  expect draft.changed(:shift(exam_at(540), each(530, 545, 660, 780))) is none
  expect draft.changed(:shift(exam_at(600), 550)) is none
  expect draft.changed(:swap(exam_at(540), treatment_at(610))) is none
}

test "a slide moves a run of bookings by one slot, but never into lunch" {
  clinic = exam_and_root_canal()
  draft = samples.bookings(clinic, "09:00 exam, 09:30 exam, 10:00 exam, 10:50 exam, 12:10 exam")
  expect draft.changed(:slide(Slide { first: 570, last: 600, is_later: true }))
    == samples.bookings(clinic, "09:00 exam, 09:40 exam, 10:10 exam, 10:50 exam, 12:10 exam")
  expect draft.changed(:slide(Slide { first: 600, last: 650, is_later: false }))
    == samples.bookings(clinic, "09:00 exam, 09:30 exam, 09:50 exam, 10:40 exam, 12:10 exam")
  expect draft.changed(:slide(Slide { first: 600, last: 650, is_later: true })) is none
  expect draft.changed(:slide(Slide { first: 540, last: 570, is_later: false })) is none
}

test "shifts go in doubling steps, and skip lunch" {
  draft = samples.bookings(exam_and_root_canal(), "10:50 exam, 10:50 exam")
  times = draft.possible_changes(:doubling_steps).map(change => {
    if change is :shift(_, to) { clock.format(to) } else { "not a shift" }
  })

  expect times.sorted() == ["09:30", "10:10", "10:30", "10:40", "12:00", "12:10", "12:30"]
}

test "every possible change can be made, and makes a difference" (seed: u32) {
  (_, draft) = samples.invented(seed)
  for change in draft.possible_changes(:doubling_steps) {
    expect draft.changed(change) is some(after) and after != draft
  }
}

test "a booking that's in both templates counts as unmoved" {
  clinic = exam_and_root_canal()
  draft = samples.bookings(clinic, "09:00 exam, 09:30 exam, 09:30 exam, 10:00 根管治療")
  moved = samples.bookings(clinic, "09:00 根管治療, 09:30 exam, 10:00 exam, 12:00 exam")
  expect moved.times_in(draft).map(clock.format) == ["10:00", "09:30", "09:00", "09:30"]
}

test "every two bookings that differ in both time and type are offered as a swap" (seed: u32) {
  (_, draft) = samples.invented(seed)
  changes = draft.possible_changes(:doubling_steps)
  for at, first in draft.bookings {
    for second in draft.bookings[at + 1..] {
      differ = first.start != second.start and first.visit_type != second.visit_type
      expect changes.count(change => change == :swap(first, second)) == if differ { 1 } else { 0 }
    }
  }
}

test "each run of bookings within a session is offered as a slide, each way that has room" {
  draft = samples.bookings(
    exam_and_root_canal(),
    "09:00 exam, 09:30 exam, 09:30 根管治療, 10:00 exam, 12:10 exam, 12:50 exam",
  )
  slides = draft.possible_changes(:doubling_steps).filter_map(change => {
    :slide(slide) = change else return none
    direction = if slide.is_later { "later" } else { "earlier" }
    "{clock.format(slide.first)}-{clock.format(slide.last)} {direction}"
  })

  expect slides.sorted() == [
    "09:00-09:30 later",
    "09:00-10:00 later",
    "09:30-10:00 earlier",
    "09:30-10:00 later",
    "12:10-12:50 earlier",
  ]
}

test "at one time and type, unnamed bookings go first, and then names in code point order" {
  draft = samples.bookings(
    exam_and_root_canal(),
    "09:00 根管治療 for Abe, 09:00 exam for 𠮷田, 09:00 exam for 﨑, 09:00 exam for ito,"
      + "09:00 exam for Sato, 09:00 exam for Ito, 09:00 exam",
  )
  expect draft.bookings.map(booking => "{booking.name()}")
    == ["", "Ito", "Sato", "ito", "﨑", "𠮷田", "Abe"]
}

test "names are ordered by their plain forms, however they're typed" {
  draft = samples.bookings(
    exam_and_root_canal(),
    "09:00 exam for 高田, 09:00 exam for \u{fa19}田, 09:00 exam for Ito, 09:00 exam for Ａbe",
  )
  expect draft.bookings.map(booking => "{booking.name()}") == ["Ａbe", "Ito", "\u{fa19}田", "高田"]
}

test "a booking can be shifted to just the slots that its line allows" {
  (rest, allowed) = each(
    ("fixed", "09:30"),
    ("window 09:30-09:50", "09:30 09:40 09:50"),
    ("window 10:45-12:05 09:30-09:30 00:00-09:09", "09:00 09:30 10:50 12:00"),
  )
  draft = samples.bookings(exam_and_root_canal(), "09:30 exam for Ito {rest}")
  times = draft.hours.slots().filter(to => draft.changed(:shift(draft.bookings[0], to)) is not none)
  expect times.map(clock.format).join(" ") == allowed
}

test "a swap has to suit both patients, and a slide leaves behind those whom it doesn't suit" {
  clinic = exam_and_root_canal()
  draft = samples.bookings(clinic, "09:00 exam for Abe fixed, 09:00 exam, 09:30 根管治療 for Ito")
  [_, abe, ito] = draft.bookings else panic("there are three")
  expect draft.changed(:swap(abe, ito)) is none and draft.changed(:swap(ito, abe)) is none
  expect draft.changed(:slide(Slide { first: 540, last: 570, is_later: true }))
    == samples.bookings(clinic, "09:00 exam for Abe fixed, 09:10 exam, 09:40 根管治療 for Ito")
}

test "every possible change suits the patients, so its template reads back" (seed: u32) {
  (clinic, draft) = samples.invented_with_names(seed)
  for change in draft.possible_changes(:every_slot) {
    expect draft.changed(change) is some(after)
      and template_file.parse(clinic, template_file.format(clinic, after)) == after
  }
}

test "a named booking was at its own time, and unnamed ones are matched among themselves" {
  clinic = exam_and_root_canal()
  draft = samples.bookings(clinic, "09:00 exam for Abe, 09:30 exam for Ito, 10:00 exam, 10:30 exam")
  moved = samples.bookings(clinic, "09:00 exam, 09:30 exam for Abe, 10:00 exam, 10:30 exam for Ito")
  expect moved.times_in(draft).map(clock.format) == ["10:30", "09:00", "10:00", "09:30"]
}

test "a shift can reach every other slot in a booking's ranges, each just once" {
  draft = samples.bookings(
    exam_and_root_canal(),
    "09:00 exam for Ito window 09:00-09:30 09:15-09:35 10:41-12:00",
  )
  expect draft.possible_changes(:every_slot)
    == [550, 560, 570, 650, 720].map(to => Change.shift(draft.bookings[0], to))
}
