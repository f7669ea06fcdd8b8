import ./samples { exam_and_root_canal }
import ./template_file

test "shifts go in doubling steps, and skip lunch" {
  draft = samples.bookings(exam_and_root_canal(), "10:50 exam, 10:50 exam")
  times = list(draft, :doubling_steps).map(change => {
    if change is :shift(_, to) { clock.format(to) } else { "not a shift" }
  })

  expect times.sorted() == ["09:30", "10:10", "10:30", "10:40", "12:00", "12:10", "12:30"]
}

test "a shift can reach every other slot in a booking's ranges, each just once" {
  draft = samples.bookings(
    exam_and_root_canal(),
    "09:00 exam for Ito window 09:00-09:30 09:15-09:35 10:41-12:00",
  )
  expect list(draft, :every_slot)
    == [550, 560, 570, 650, 720].map(to => Change.shift(draft.bookings[0], to))
}

test "every two bookings that differ in both time and type are offered as a swap" (seed: u32) {
  (_, draft) = samples.invented(seed)
  changes = list(draft, :doubling_steps)
  for at, first in draft.bookings {
    for second in draft.bookings[at + 1..] {
      differ = first.start != second.start and first.visit_type != second.visit_type
      expect changes.count(change => change == :swap(first, second)) == if differ { 1 } else { 0 }
    }
  }
}

test "each run of bookings within a session is offered as a slide, each way that has room" {
  draft = samples.bookings(
    exam_and_root_canal(),
    "09:00 exam, 09:30 exam, 09:30 根管治療, 10:00 exam, 12:10 exam, 12:50 exam",
  )
  slides = list(draft, :doubling_steps).filter_map(change => {
    :slide(slide) = change else return none
    direction = if slide.is_later { "later" } else { "earlier" }
    "{clock.format(slide.first)}-{clock.format(slide.last)} {direction}"
  })

  expect slides.sorted() == [
    "09:00-09:30 later",
    "09:00-10:00 later",
    "09:30-10:00 earlier",
    "09:30-10:00 later",
    "12:10-12:50 earlier",
  ]
}

test "every possible change can be made, and makes a difference" (seed: u32) {
  (_, draft) = samples.invented(seed)
  for change in list(draft, :doubling_steps) {
    expect draft.changed(change) is some(after) and after != draft
  }
}

test "every possible change suits the patients, so its template reads back" (seed: u32) {
  (clinic, draft) = samples.invented_with_names(seed)
  for change in list(draft, :every_slot) {
    expect draft.changed(change) is some(after)
      and template_file.parse(clinic, template_file.format(clinic, after)) == after
  }
}
