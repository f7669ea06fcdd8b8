import random
import ./luck
import ./office_file
import ./samples { one_chair }
import ./template_file

// Returns the revision, and how it does on the days that it was made for.
fn revised(clinic: Office, bookings: Str, day_count: Size = 1) -> (Revision, List<Outcome>) {
  draft = samples.bookings(clinic, bookings)
  days = luck.draw_days(clinic, draft, 1, day_count)
  revision = revise(clinic, draft, days)
  outcomes = score.outcomes(clinic, revision.plan, days)
  (revision, outcomes)
}

test "visits that are booked together are spread out until nobody waits or stays late" {
  (_, outcomes) = revised(one_chair("20"), "09:00 a, 09:00 a, 09:00 a, 12:50 a, 12:50 a")
  expect outcomes == [Outcome {}]
}

test "a draft that can't be bettered is left alone" {
  clinic = one_chair("20")
  (revision, _) = revised(clinic, "09:10 a, 10:00 a, 12:30 a")
  expect revision == Revision { plan: samples.bookings(clinic, "09:10 a, 10:00 a, 12:30 a") }
}

test "a change that would cut waiting is rejected if it breaks the lunch limit" {
  // The morning is exactly full. Working through lunch would cost nothing but for the limit.
  draft = "09:00 a, 10:00 a, 12:00 a, 12:50 a, 12:50 a"
  (strict, strict_outcomes) = revised(one_chair("60", "0 100%", weight: 0), draft)
  expect strict.rejected_for_lunch > 0
  expect strict_outcomes[0].lunch_overrun == 0 and strict_outcomes[0].waiting == 80

  (lax, lax_outcomes) = revised(one_chair("60", "60 100%", weight: 0), draft)
  expect lax.rejected_for_lunch == 0
  expect lax_outcomes[0].lunch_overrun == 60 and lax_outcomes[0].waiting == 20
}

test "a change that's rejected in two passes is counted once" {
  // There's one slot in each session. The short visit moves to the morning, which takes a second
  // pass to follow up. A long one would save more, but would run into lunch.
  clinic = samples.short_day(
    "chairs 2\nhygienists 1\novertime-weight 0\n"
      + "visit long\nstep a 70 dentist\nvisit short\nstep a 10 hygienist",
    lunch_limit: "0 100%",
    hours: "hours 09:00-13:00, lunch 10:00-12:00, grid 60",
  )

  (revision, _) = revised(clinic, "12:00 long, 12:00 long, 12:00 short")
  expect revision.plan == samples.bookings(clinic, "09:00 short, 12:00 long, 12:00 long")

  // The two are shifting a long visit, and swapping it with the short one.
  expect revision.rejected_for_lunch == 2
}

test "two patients who leave equally late are both moved" {
  clinic = samples.short_day("chairs 2\nhygienists 2\nvisit a\nstep clean 30 hygienist")
  (_, outcomes) = revised(clinic, each("10:50 a, 10:50 a", "12:50 a, 12:50 a"))
  expect outcomes == [Outcome {}]
}

test "a draft that breaks a strict limit on only a few days is mended" {
  clinic = one_chair("5-5-31", "0 100%", weight: 0)
  draft = samples.bookings(clinic, "10:30 a")
  before = score.outcomes(clinic, draft, luck.draw_days(clinic, draft, 1, 2000))
  expect 0 < before.count(outcome => outcome.lunch_overrun > 0) < 15

  (_, after) = revised(clinic, "10:30 a", 2000)
  expect after.all(outcome => outcome.lunch_overrun == 0)
}

test "overtime that comes on few days is cut, wherever those days fall" {
  clinic = one_chair("30")
  draft = samples.bookings(clinic, "12:30 a")
  var days = luck.draw_days(clinic, draft, 1, 200)
  days[each(0, 100, 199)].by_type[0][0].lateness = 30

  plan = revise(clinic, draft, days).plan
  expect score.outcomes(clinic, plan, days).sum(outcome => outcome.overtime) == 0
}

test "the revision has the same visits on the grid, keeps lunch and is no worse" (seed: u32) {
  (clinic, draft) = samples.invented(seed)
  days = luck.draw_days(clinic, draft, seed, 4)
  plan = revise(clinic, draft, days).plan
  expect plan.bookings.map(booking => booking.visit_type).sorted()
    == draft.bookings.map(booking => booking.visit_type).sorted()
  expect plan.bookings.all(booking => {
    booking.start % 10 == 0 and (540 <= booking.start < 660 or 720 <= booking.start < 780)
  })

  before = score.outcomes(clinic, draft, days)
  after = score.outcomes(clinic, plan, days)
  expect score.keeps_lunch(clinic.lunch_limit, after)
  if score.keeps_lunch(clinic.lunch_limit, before) {
    expect score.cost(clinic, after) <= score.cost(clinic, before)
  }
}

test "an overfull morning is mended when the afternoon is short" {
  // Only two of these fit before lunch, however they're spread out.
  hours = "hours 09:00-12:40, lunch 11:00-12:00, grid 10"
  clinic = one_chair("60", "0 100%", hours: hours)

  (revision, outcomes) = revised(clinic, "09:00 a, 09:00 a, 09:00 a")
  expect revision.keeps_lunch
  expect outcomes == [Outcome { overtime: 20, stayed_after_closing: 20 }]
}

// With one step each and nobody late, moving a patient to the afternoon can't hold up the morning.
test "the lunch limit is met however long the sessions, the grid and the visits are" (seed: u32) {
  var rng = random.new(seed)
  opens = 9 * 60
  lunch_starts = opens + rng.between(1, 240)
  lunch_ends = lunch_starts + rng.between(1, 90)
  closes = lunch_ends + rng.between(1, 120)
  length = rng.between(1, 300)
  hours = "hours {clock.format(opens)}-{clock.format(closes)}, "
    + "lunch {clock.format(lunch_starts)}-{clock.format(lunch_ends)}, grid {rng.between(1, 30)}"
  clinic = one_chair("{length}", "0 100%", hours: hours)

  slots = clinic.hours.slots()
  draft = List.filled_by(rng.between(1, 5), _ => "{clock.format(slots[rng.below(slots.size)])} a")
  (_, outcomes) = revised(clinic, draft.join(","))
  expect outcomes[0].lunch_overrun == 0
}

test "a visit that only the afternoon could hold is moved to its one slot" {
  hours = "hours 09:00-12:10, lunch 11:00-12:00, grid 10"
  clinic = one_chair("200", hours: hours)

  // Going back to 09:40 would cut the minutes of finishing late from 190 to 170, so it's rejected.
  (revision, _) = revised(clinic, "09:10 a")
  expect revision
    == Revision { plan: samples.bookings(clinic, "12:00 a"), kept: 1, rejected_for_lunch: 1 }
}

test "a draft comes back unchanged if no changes reach the lunch limit" {
  clinic = office_file.parse(samples.stuck_office)
  (revision, _) = revised(clinic, samples.stuck_draft)
  expect revision == Revision {
    plan: samples.bookings(clinic, samples.stuck_draft),
    keeps_lunch: false,
    rejected_for_lunch: 1,
  }
}

test "two visits are swapped when moving either one alone would do harm" {
  // There's one slot in each session, and only the afternoon has room for the long visit.
  clinic = samples.short_day(
    "chairs 1\nhygienists 0\nvisit long\nstep a 60 dentist\nvisit short\nstep a 55 dentist",
    lunch_limit: "60 100%",
    hours: "hours 09:00-13:00, lunch 09:55-12:00, grid 60",
  )

  (revision, _) = revised(clinic, "09:00 long, 12:00 short")
  expect revision == Revision { plan: samples.bookings(clinic, "09:00 short, 12:00 long"), kept: 1 }
}

test "a run of bookings slides when moving any one alone would only crowd its neighbor" {
  // The last visit ends 10 minutes after closing, and the only room is at the start of the session.
  hours = "hours 09:00-13:00, lunch 09:10-12:00, grid 10"
  clinic = one_chair("20", "0 100%", weight: 1, hours: hours)

  (revision, _) = revised(clinic, "12:10 a, 12:30 a, 12:50 a")
  expect revision
    == Revision { plan: samples.bookings(clinic, "12:00 a, 12:20 a, 12:40 a"), kept: 1 }
}

// Sums up a day in which these minutes were lost.
fn lost(waiting: Int, stayed_after_closing: Int = 0) -> Outcome {
  Outcome { waiting, stayed_after_closing }
}

test "a change is kept if it saves a tenth of a minute a day, and not if it saves less" {
  clinic = one_chair("20")
  others = List.filled(19, lost(0))
  before = others + [lost(5, 5)]
  (last_day, verdict) = each(
    (lost(3, 5), Verdict.better),
    (lost(4, 5), Verdict.no_better),
    (lost(5, 3), Verdict.better),
    (lost(5, 4), Verdict.no_better),
    (lost(6, 0), Verdict.no_better),
  )
  expect judge(clinic, before, others + [last_day]) == verdict
}

// On so few days, even one minute is more than the tenth of a minute a day that a change must save.
test "the search only stops when no shift, swap or slide saves anything" (seed: u32) {
  (clinic, draft) = samples.invented(seed)
  days = luck.draw_days(clinic, draft, seed, 3)
  plan = revise(clinic, draft, days).plan
  cost = score.cost(clinic, score.outcomes(clinic, plan, days))
  for change in candidates.list(plan, :doubling_steps) {
    after = score.outcomes(clinic, plan.changed(change) else panic("it can be made"), days)
    expect score.cost(clinic, after) >= cost or not score.keeps_lunch(clinic.lunch_limit, after)
  }
}

test "the passes take turns at the days, so that each day gets into a sample" {
  screened = [0, 1, 2].flat_map(pass => sample_days(150, pass))
  expect screened == List.filled_by(3 * sample_size, at => at % 150)
}

// Counts the moves as a manager would, by crossing off each line that's the same in both files.
fn lines_changed(clinic: Office, draft: Template, plan: Template) -> Int {
  var left = template_file.format(clinic, draft).lines().map(line => "{line}")
  for line in template_file.format(clinic, plan).lines() {
    if left.find_where(other => other == line) is some(at) { _ = left.remove(at) }
  }

  left.size
}

// The template's lines, without their times.
fn visits_of(clinic: Office, plan: Template) -> List<Text> {
  template_file.format(clinic, plan).lines().map(line => "{line[6..]}").sorted()
}

type FewMoves = Int where 0 <= it <= 6

test "a revision can be carried out, and leaves no shift or trade that would help" (
  seed: u32,
  has_names: Bool,
  max_moves: FewMoves?,
) {
  (clinic, draft) = if has_names {
    samples.invented_with_names(seed)
  } else {
    samples.invented(seed)
  }

  days = luck.draw_days(clinic, draft, seed, 2)
  revision = revise(clinic, draft, days, max_moves)
  plan = revision.plan
  moved = lines_changed(clinic, draft, plan)
  most = max_moves else draft.bookings.size
  expect moved <= most and moved == moves.count(draft, plan)
  expect visits_of(clinic, plan) == visits_of(clinic, draft)
  expect template_file.parse(clinic, template_file.format(clinic, plan)) == plan

  for first in plan.bookings {
    for second in plan.bookings.filter(other => other.visit_type == first.visit_type) {
      traded = plan.changed(:swap(first, second)) else continue
      expect lines_changed(clinic, draft, traded) >= moved
    }
  }

  // With no names and no limit, shifts only go in doubling steps.
  if not revision.keeps_lunch or (max_moves is none and not draft.has_names()) { return }
  cost = score.cost(clinic, score.outcomes(clinic, plan, days))
  for booking in plan.bookings {
    for to in clinic.hours.slots() {
      shifted = plan.changed(:shift(booking, to)) else continue
      after = score.outcomes(clinic, shifted, days)
      expect score.cost(clinic, after) >= cost
        or not score.keeps_lunch(clinic.lunch_limit, after)
        or lines_changed(clinic, draft, shifted) > most
    }
  }
}

// Returns the names of the patients who are moved.
fn phoned(draft: Template, revision: Revision) -> List<Text> {
  moved = draft.bookings.filter(booking => not revision.plan.bookings.has(booking))
  moved.map(booking => "{booking.name()}")
}

test "a scarce move goes to the bigger delay, even if no sample shows either" {
  clinic = one_chair("30", "30 100%")
  draft = samples.bookings(clinic, "10:30 a for Abe, 12:30 a for Ito")
  var days = luck.draw_days(clinic, draft, 1, 500)
  days[499].by_type[0][0].lateness = 20
  days[499].by_type[0][1].lateness = 30
  expect phoned(draft, revise(clinic, draft, days, 1)) == ["Ito"]
}

test "a scarce move goes to the change that meets the lunch limit, and not one that only gets close" {
  // Moving Abe takes more minutes out of lunch, but only Ito stays past the limit.
  clinic = samples.short_day(
    "chairs 4\nhygienists 1\nvisit a\nstep x 10 dentist\nstep y 20 nobody\nvisit b\nstep x 31 hygienist",
    lunch_limit: "20 100%",
  )
  draft = samples.bookings(
    clinic,
    "10:30 a for Abe, 10:30 a for Kato fixed, 10:30 a for Mori fixed, 10:50 b for Ito",
  )
  expect phoned(draft, revise(clinic, draft, luck.draw_days(clinic, draft, 1, 1), 1)) == ["Ito"]
}

test "a move is taken back when a swap would make better use of it" {
  // Moving Kato saves 30 minutes for one move, so that's done first. The swap saves 50 for two.
  clinic = samples.short_day(
    "chairs 1\nhygienists 0\novertime-weight 1\n"
      + "visit long\nstep a 60 dentist\nvisit short\nstep a 10 dentist\nvisit a\nstep a 30 dentist"
  )
  draft = samples.bookings(clinic, """
    09:00 short for Abe window 09:00-09:00 12:50-12:50
    10:00 a for Kato window 10:00-10:30
    10:00 a for Mori fixed
    12:50 long for Ito window 09:00-09:00 12:50-12:50
    """)
  (max_moves, names) = each((1, "Kato"), (2, "Abe Ito"), (3, "Abe Kato Ito"))
  revision = revise(clinic, draft, luck.draw_days(clinic, draft, 1, 1), max_moves)
  expect phoned(draft, revision).join(" ") == names
}

test "lunch is mended by a shift that doubling steps would miss" {
  // The whitening has to leave the morning, but at 11:10 it would hold up the crown's last step.
  clinic = office_file.parse(
    samples.stuck_office
      .replace("soak 71", "soak 81")
      .replace("hours 09:00-12:00", "hours 09:00-11:30")
      .replace("grid 120", "grid 10")
      .replace("lunch-limit 5", "lunch-limit 15")
  )

  (revision, outcomes) = revised(clinic, "09:00 crown, 09:00 whitening")
  expect revision.keeps_lunch and outcomes[0].lunch_overrun <= 15
}

test "putting any one patient back at their draft time would cost something" (seed: u32) {
  (clinic, draft) = samples.invented_with_names(seed)
  days = luck.draw_days(clinic, draft, seed, 2)
  plan = revise(clinic, draft, days, each(none, some(5))).plan
  before = score.outcomes(clinic, plan, days)
  for move in moves.list(draft, plan) {
    booking = plan.bookings[move.visit]
    if booking.patient is none { continue }

    restored =
      plan.changed(:shift(booking, move.was)) else panic("they can come at their draft time")
    after = score.outcomes(clinic, restored, days)
    expect not score.keeps_lunch(clinic.lunch_limit, after)
      or score.cost(clinic, after) > score.cost(clinic, before)
      or score.stayed_late(after) > score.stayed_late(before)
  }
}
