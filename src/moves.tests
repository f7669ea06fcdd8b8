import random
import ./candidates
import ./office { Office }
import ./samples

fn types_a_and_b() -> Office {
  samples.short_day("chairs 1\nhygienists 0\nvisit a\nstep x 5 dentist\nvisit b\nstep x 9 dentist")
}

test "a named booking is moved if it leaves its own time, and unnamed ones cover for each other" {
  (draft, plan, moved) = each(
    ("09:00 a, 09:10 a", "09:10 a, 09:20 a", 1),
    ("09:00 a, 09:00 a, 09:00 a", "09:00 a, 09:10 a, 09:10 a", 2),
    ("09:00 a, 09:10 a", "09:10 a, 09:10 a", 1),
    ("09:00 a, 09:10 b", "09:00 b, 09:10 a", 2),
    ("09:00 a for Abe, 09:10 a for Ito", "09:10 a for Abe, 09:20 a for Ito", 2),
    ("09:00 a for Abe, 09:10 a", "09:00 a, 09:10 a for Abe", 2),
    ("09:00 a for Abe, 09:00 a", "09:00 a for Abe, 09:00 a", 0),
  )
  expect count(samples.bookings(types_a_and_b(), draft), samples.bookings(types_a_and_b(), plan))
    == moved
}

fn described(draft: Template, plan: Template) -> List<Text> {
  list(draft, plan).map(move => {
    "{clock.format(plan.bookings[move.visit].start)} was {clock.format(move.was)}"
  })
}

test "a booking that's in both templates counts as unmoved" {
  clinic = samples.exam_and_root_canal()
  draft = samples.bookings(clinic, "09:00 exam, 09:30 exam, 09:30 exam, 10:00 根管治療")
  moved = samples.bookings(clinic, "09:00 根管治療, 09:30 exam, 10:00 exam, 12:00 exam")
  expect described(draft, moved) == ["09:00 was 10:00", "10:00 was 09:00", "12:00 was 09:30"]
}

test "a named booking was at its own time, and unnamed ones are matched among themselves" {
  clinic = samples.exam_and_root_canal()
  draft = samples.bookings(clinic, "09:00 exam for Abe, 09:30 exam for Ito, 10:00 exam, 10:30 exam")
  moved = samples.bookings(clinic, "09:00 exam, 09:30 exam for Abe, 10:00 exam, 10:30 exam for Ito")
  expect described(draft, moved) == ["09:00 was 10:30", "09:30 was 09:00", "10:30 was 09:30"]
}

test "visits trade times to spare a call, if they're of one type and both can come" {
  (draft, plan, traded) = each(
    (
      "09:00 a for A, 09:10 a for B",
      "09:10 a for A, 09:20 a for B",
      "09:10 a for B, 09:20 a for A",
    ),
    ("09:00 a for A, 09:10 a", "09:10 a for A, 09:20 a", "09:10 a, 09:20 a for A"),
    ("09:00 a, 09:10 a for B", "09:10 a, 09:20 a for B", "09:10 a for B, 09:20 a"),
    (
      "09:00 a for A, 09:10 b for B",
      "09:10 a for A, 09:20 b for B",
      "09:10 a for A, 09:20 b for B",
    ),
    (
      "09:00 a for A window 09:00-09:10, 09:10 a",
      "09:10 a for A window 09:00-09:10, 09:20 a",
      "09:10 a for A window 09:00-09:10, 09:20 a",
    ),
  )
  clinic = types_a_and_b()
  expect without_needless_moves(samples.bookings(clinic, draft), samples.bookings(clinic, plan))
    == samples.bookings(clinic, traded)
}

// Returns an invented draft with names, and the same after some random changes.
fn shuffled(seed: Int) -> (Template, Template) {
  (_, draft) = samples.invented_with_names(seed)
  var rng = random.new(seed), plan = draft
  for _ in 0..rng.below(30) {
    changes = candidates.list(plan, :every_slot)
    change = rng.choice(changes) else break
    plan = plan.changed(change) else panic("it can be made")
  }

  (draft, plan)
}

test "the count is the number of bookings that have a time under Was" (seed: u32) {
  (draft, plan) = shuffled(seed)
  moved = list(draft, plan)
  expect moved.all(move => move.was != plan.bookings[move.visit].start)
  expect count(draft, plan) == moved.size

  // Both come from `left_over`, so this checks them without it: undoing the moves gives the draft.
  var undone = copy plan.bookings
  for move in moved { undone[move.visit].start = move.was }
  for booked in draft.bookings {
    expect undone.count(line => line == booked) == draft.bookings.count(line => line == booked)
  }
}

test "trading keeps the times of each type, and leaves no trade that would help" (seed: u32) {
  (draft, plan) = shuffled(seed)
  traded = without_needless_moves(draft, plan)
  expect traded.bookings.map(booking => (booking.start, booking.visit_type))
    == plan.bookings.map(booking => (booking.start, booking.visit_type))
  for first in traded.bookings {
    for second in traded.bookings.filter(other => other.visit_type == first.visit_type) {
      if traded.changed(:swap(first, second)) is some(again) {
        expect count(draft, again) >= count(draft, traded)
      }
    }
  }
}
