// Improves a draft by one change at a time, until no change helps.
//
// The search makes passes, and each goes through the stages that modes.stet lists for its mode. A
// stage may choose its changes on a sample of the days, but only all of the days decide whether one
// is kept. A sample can still lead the search down the wrong path, so in the end it may start again
// from the draft's best single shift.
import parallel
import ./candidates { Reach }
import ./clock { TimeOfDay }
import ./luck { Luck }
import ./modes { Mode, Stage }
import ./moves { Allowance, MaxMoves }
import ./office { Office }
import ./ranking { Goal, Priority, Totals }
import ./score { Outcome }
import ./template { Change, Template, same_visits }

const sample_size = 64

// When moves are scarce, a sample's best changes make a shortlist, and the best of those are ranked
// again on all of the days. Thousands of ways to take back a move can look good, and all break the
// lunch limit.
const shortlist_size = 256
const finalist_count = 32

// A change has to save a minute in this many days. Less is likely chance, and isn't worth a move.
const days_per_minute_saved = 10

pub data Revision {
  plan: Template,
  keeps_lunch: Bool = true,  // if not, `plan` is the draft
  kept: Int = 0,
  rejected_for_lunch: Int = 0,  // changes that would have been kept, but for the lunch limit
}

pub fn revise(
  clinic: Office,
  draft: Template,
  days: [Luck],
  max_moves: MaxMoves? = none,
) -> Revision {
  claim same_visits(result.plan, draft) and result.plan.hours == draft.hours

  // Each named patient is there once, with their own type of visit, at a time that their line
  // allows.
  claim every booked in draft.bookings { template.keeps_appointment(result.plan, booked) } by {
    template.appointment_is_kept(draft, result.plan, booked)
  }

  // No more bookings are moved than the manager allows.
  claim if max_moves is some(most) { moves.missing_from(draft, result.plan) <= most }
  claim if max_moves is some(most) {
    draft.bookings.count(booked => not result.plan.bookings.has(booked)) <= most
  }

  // Nobody is phoned for nothing: no trade of times would spare a call, and no named patient could
  // go back to their draft time at no cost.
  spec allowed = Allowance { draft, max_moves }
  claim moves.has_no_needless_move(draft, result.plan)
  claim every booked in draft.bookings {
    every booking in result.plan.bookings {
      if moves.is_moved_patient(booking, booked) {
        allowed.apply(result.plan, :shift(booking, booked.start)) is some(restored)
          and not is_free(
            clinic,
            score.outcomes(clinic, result.plan, days),
            score.outcomes(clinic, restored, days),
          )
      }
    }
  }

  // The manager is never handed a new template that breaks the lunch limit.
  claim result.keeps_lunch or result.plan == draft
  claim result.keeps_lunch
    == score.keeps_lunch(clinic.lunch_limit, score.outcomes(clinic, result.plan, days))

  // It never gives up where one shift of the draft would keep the limit.
  claim if not result.keeps_lunch and max_moves != 0 {
    every booked in draft.bookings {
      every to: TimeOfDay {
        if to != booked.start
            and draft.changed(:shift(booked, to)) is some(shifted)
            and score.outcomes(clinic, shifted, days) returns after {
          not score.keeps_lunch(clinic.lunch_limit, after)
        }
      }
    }
  }

  // Scarce moves never do clearly less good than one shift of the draft would have.
  claim if max_moves is some(most) and most >= 1 {
    every booked in draft.bookings {
      every to: TimeOfDay {
        if to != booked.start
            and draft.changed(:shift(booked, to)) is some(shifted)
            and score.outcomes(clinic, shifted, days) returns after {
          not is_clear_gain(clinic, score.outcomes(clinic, result.plan, days), after)
        }
      }
    }
  }

  // A draft that keeps the limit is never made worse.
  claim if score.keeps_lunch(clinic.lunch_limit, score.outcomes(clinic, draft, days)) {
    score.cost(clinic, score.outcomes(clinic, result.plan, days))
      <= score.cost(clinic, score.outcomes(clinic, draft, days))
  }

  // No shift, swap or slide is left that keeps the limit and saves a tenth of a minute a day.
  claim if result.keeps_lunch {
    every change in candidates.list(result.plan, promised_reach(allowed)) {
      if allowed.apply(result.plan, change) is some(candidate) {
        not is_clear_gain(
          clinic,
          score.outcomes(clinic, result.plan, days),
          score.outcomes(clinic, candidate, days),
        )
      }
    }
  }

  // With no names and no limit, that holds of the changed template itself, whatever `apply` does.
  claim if result.keeps_lunch and not draft.has_names() and max_moves is none {
    every change in candidates.list(result.plan, :doubling_steps) {
      if result.plan.changed(change) is some(candidate) {
        not is_clear_gain(
          clinic,
          score.outcomes(clinic, result.plan, days),
          score.outcomes(clinic, candidate, days),
        )
      }
    }
  }

  // With any name or a limit, the list has every slot that a booking's line allows.
  claim if result.keeps_lunch and (draft.has_names() or max_moves is not none) {
    changes = candidates.list(result.plan, promised_reach(allowed))
    every booking in result.plan.bookings {
      candidates.has_every_shift(result.plan, changes, booking)
    }
  }

  proof moves.nothing_is_missing_from_itself(draft)
  allowance = Allowance { draft, max_moves }
  mode = Mode.of(allowance)
  var search = Search {
    allowance,
    mode,
    plan: draft,
    outcomes: score.outcomes(clinic, draft, days),
  }

  search.improve(clinic, days)
  if search.better_start(clinic, days) is some(plan) {
    search = Search { allowance, mode, plan, outcomes: score.outcomes(clinic, plan, days), kept: 1 }
    search.improve(clinic, days)
  }

  if not score.keeps_lunch(clinic.lunch_limit, search.outcomes) {
    // The changes that it made only got closer to the limit. They're all thrown away because they
    // still break it, so those are the ones that the manager is told were rejected.
    return Revision { plan: draft, keeps_lunch: false, rejected_for_lunch: search.kept }
  }

  Revision { plan: search.plan, kept: search.kept, rejected_for_lunch: search.rejected.size }
}

// The best template so far, and how it does on each of the days.
type Search {
  allowance: Allowance,
  mode: Mode,
  plan: Template,
  outcomes: List<Outcome>,
  kept: Int = 0,
  rejected: Set<Change> = Set(),
}

// Makes changes until none helps.
fn Search.improve(edit self, clinic: Office, days: [Luck]) {
  proved require @outcomes == score.outcomes(clinic, @plan, days) and @allowance.admits(@plan)
  claim @outcomes == score.outcomes(clinic, @plan, days)
  claim @allowance == old @allowance and @allowance.admits(@plan)
  claim is_no_worse(clinic, old @outcomes, @outcomes)
  claim if score.keeps_lunch(clinic.lunch_limit, @outcomes) {
    every change in candidates.list(@plan, promised_reach(@allowance)) {
      if @allowance.apply(@plan, change) is some(candidate) {
        not is_clear_gain(clinic, @outcomes, score.outcomes(clinic, candidate, days))
      }
    }
  }

  claim if not @allowance.draft.has_names() and not @mode.are_moves_scarce {
    every change in candidates.list(@plan, :doubling_steps) {
      if @plan.changed(change) is some(candidate) {
        not is_clear_gain(clinic, @outcomes, score.outcomes(clinic, candidate, days))
      }
    }
  } by {
    template.no_name_appears(@allowance.draft, @plan)
  }

  claim every booked in @allowance.draft.bookings {
    every booking in @plan.bookings {
      if moves.is_moved_patient(booking, booked) {
        @allowance.apply(@plan, :shift(booking, booked.start)) is some(restored)
          and not is_free(clinic, @outcomes, score.outcomes(clinic, restored, days))
      }
    }
  }

  var pass = 0
  loop {
    invariant @outcomes == score.outcomes(clinic, @plan, days)
    invariant @allowance == old @allowance and @allowance.admits(@plan)
    invariant is_no_worse(clinic, old @outcomes, @outcomes)

    if not @make_pass(clinic, days, pass) { break }
    pass += 1
  }
}

// Goes through the mode's stages until one keeps a change. Returns whether any did.
fn Search.make_pass(edit self, clinic: Office, days: [Luck], pass: Int) -> Bool {
  stages = @mode.stages()
  for stage in stages {
    if @try_stage(clinic, days, stage, pass) { return true }
  }

  false
}

// Returns whether any change was kept.
fn Search.try_stage(edit self, clinic: Office, days: [Luck], stage: Stage, pass: Int) -> Bool {
  changes = match stage {
    :screened(reach) => @screened(clinic, days, candidates.list(@plan, reach), pass)
    :shortlisted(reach) => @shortlisted(clinic, days, candidates.list(@plan, reach), pass)
    :exchanges => @shortlisted(clinic, days, candidates.exchanges(@allowance, @plan), pass)
    :in_turn(reach) => candidates.list(@plan, reach)
    :best_first(reach) => @best_first(clinic, days, @outcomes, candidates.list(@plan, reach))
    :put_backs => return @undo_idle_moves(clinic, days)
  }

  @try_each(clinic, days, changes)
}

// How many scarce moves the template uses up.
fn Search.spent(self, plan: Template) -> Int {
  if @mode.are_moves_scarce { moves.count(@allowance.draft, plan) } else { 0 }
}

spec fn promised_reach(allowance: Allowance) -> Reach {
  if allowance.draft.has_names() or allowance.max_moves is not none {
    :every_slot
  } else {
    :doubling_steps
  }
}

// Returns the draft after its best single shift, if that keeps the lunch limit where the search
// didn't, or makes clearly better use of scarce moves.
fn Search.better_start(self, clinic: Office, days: [Luck]) -> Template? {
  claim if result is some(best) {
    after = score.outcomes(clinic, best, days)
    @allowance.admits(best)
      and score.keeps_lunch(clinic.lunch_limit, after)
      and is_no_worse(clinic, @outcomes, after)
  }

  claim if @allowance.max_moves != 0 {
    every booked in @allowance.draft.bookings {
      every to: TimeOfDay {
        if to != booked.start
            and @allowance.draft.changed(:shift(booked, to)) is some(shifted)
            and score.outcomes(clinic, shifted, days) returns after {
          if result is some(best) {
            is_no_worse(clinic, after, score.outcomes(clinic, best, days))
          } else if score.keeps_lunch(clinic.lunch_limit, after) {
            score.keeps_lunch(clinic.lunch_limit, @outcomes)
              and not (@mode.are_moves_scarce and is_clear_gain(clinic, @outcomes, after))
          }
        }
      }
    }
  }

  keeps_lunch = score.keeps_lunch(clinic.lunch_limit, @outcomes)
  if keeps_lunch and not @mode.are_moves_scarce { return none }

  best = try best_within_lunch_limit(
    clinic,
    @allowance.draft,
    candidates.single_shifts(@allowance),
    days,
  )
  saving = score.cost(clinic, @outcomes) - score.cost(clinic, score.outcomes(clinic, best, days))
  if keeps_lunch and not is_worth_a_move(saving, @outcomes.size) { return none }
  best
}

// Returns the template after the change that scores best of those that keep the lunch limit, or the
// first in a tie.
fn best_within_lunch_limit(
  clinic: Office,
  plan: Template,
  changes: [Change],
  days: [Luck],
) -> Template? {
  claim if result is some(best) {
    any change in changes { plan.changed(change) == best }
  }

  claim if result is some(best) and score.outcomes(clinic, best, days) returns chosen {
    score.keeps_lunch(clinic.lunch_limit, chosen)
  }

  claim every change in changes {
    if plan.changed(change) is some(candidate)
        and score.outcomes(clinic, candidate, days) returns after
        and score.keeps_lunch(clinic.lunch_limit, after) {
      result is some(best)
        and if score.outcomes(clinic, best, days) returns chosen {
          score.cost(clinic, chosen) <= score.cost(clinic, after)
        }
    }
  }

  order = worst_lunch_first(score.outcomes(clinic, plan, days))
  costs = parallel.map(changes, change => {
    after = try score.outcomes_within_limit(clinic, try plan.changed(change), days, order)
    some(score.cost(clinic, after))
  })

  best = try costs.find_min_by(cost => (cost is none, cost else 0))
  if costs[best] is none { return none }
  plan.changed(changes[best])
}

// Tries the changes in turn on all of the days, and keeps each that helps, until one spends a
// scarce move. Returns whether any helped.
fn Search.try_each(edit self, clinic: Office, days: [Luck], changes: [Change]) -> Bool {
  proved require @outcomes == score.outcomes(clinic, @plan, days)
  claim @outcomes == score.outcomes(clinic, @plan, days)
  claim same_visits(@plan, old @plan) and @plan.hours == old @plan.hours
  claim @allowance == old @allowance
    and (@plan == old @plan
      or (@allowance.has_room_for(@plan) and moves.has_no_needless_move(@allowance.draft, @plan)))
  claim is_no_worse(clinic, old @outcomes, @outcomes)
  claim if not result {
    @plan == old @plan and every change in changes {
      if @allowance.apply(@plan, change) is some(candidate) {
        not is_clear_gain(clinic, @outcomes, score.outcomes(clinic, candidate, days))
      }
    }
  }

  claim if not result and not @plan.has_names() and not @mode.are_moves_scarce {
    every change in changes {
      if @plan.changed(change) is some(candidate) {
        not is_clear_gain(clinic, @outcomes, score.outcomes(clinic, candidate, days))
      }
    }
  }

  var has_improved = false
  for change in changes {
    candidate = @allowance.apply(@plan, change) else continue
    outcomes = score.outcomes(clinic, candidate, days)
    match judge(clinic, @outcomes, outcomes) {
      :better => {
        spends_a_move = @spent(candidate) > @spent(@plan)
        @plan = candidate
        @outcomes = outcomes
        @kept += 1
        has_improved = true
        if spends_a_move { break }  // The rest have to be ranked afresh.
      }
      :breaks_lunch => @rejected.add(change)
      :no_better => {}
    }
  }

  has_improved
}

// Puts each named patient back at their draft time, if that costs nothing. Returns whether any went
// back. A slide can take someone along for nothing, and a later change can make a move pointless.
fn Search.undo_idle_moves(edit self, clinic: Office, days: [Luck]) -> Bool {
  proved require @outcomes == score.outcomes(clinic, @plan, days) and @allowance.admits(@plan)
  claim @outcomes == score.outcomes(clinic, @plan, days)
  claim @allowance == old @allowance and @allowance.admits(@plan)
  claim is_no_worse(clinic, old @outcomes, @outcomes)
  claim if not result {
    @plan == old @plan and every booked in @allowance.draft.bookings {
      every booking in @plan.bookings {
        if moves.is_moved_patient(booking, booked) {
          @allowance.apply(@plan, :shift(booking, booked.start)) is some(restored)
            and not is_free(clinic, @outcomes, score.outcomes(clinic, restored, days))
        }
      }
    }
  }

  var has_undone = false
  put_backs = candidates.put_backs(@allowance.draft, @plan)
  for at, change in put_backs {
    invariant if not has_undone {
      @plan == old @plan and every tried in put_backs[..at] {
        @allowance.apply(@plan, tried) is some(restored)
          and not is_free(clinic, @outcomes, score.outcomes(clinic, restored, days))
      }
    }

    proof moves.going_back_needs_no_room(@allowance.draft, @plan, change)
    restored = @allowance.apply(@plan, change) else continue
    outcomes = score.outcomes(clinic, restored, days)
    if costs_nothing(clinic, @outcomes, outcomes) {
      @plan = restored
      @outcomes = outcomes
      @kept += 1
      has_undone = true
    }
  }

  has_undone
}

spec fn is_no_worse(clinic: Office, before: [Outcome], after: [Outcome]) -> Bool {
  if score.keeps_lunch(clinic.lunch_limit, before) {
    score.keeps_lunch(clinic.lunch_limit, after)
      and score.cost(clinic, after) <= score.cost(clinic, before)
  }
}

// This has its own copy of `days_per_minute_saved`, so that one slip can't change both.
spec fn is_clear_gain(clinic: Office, before: [Outcome], after: [Outcome]) -> Bool {
  saving = score.cost(clinic, before) - score.cost(clinic, after)
  score.keeps_lunch(clinic.lunch_limit, after) and saving > 0 and saving * 10 >= before.size
}

// Whether a change keeps the lunch limit, and adds nothing to the score or to patients' total time
// in lunch and after closing. The code has its own test, so that one slip can't change both.
spec fn is_free(clinic: Office, before: [Outcome], after: [Outcome]) -> Bool {
  score.keeps_lunch(clinic.lunch_limit, after)
    and score.cost(clinic, after) <= score.cost(clinic, before)
    and after.sum(outcome => outcome.stayed_into_lunch + outcome.stayed_after_closing)
      <= before.sum(outcome => outcome.stayed_into_lunch + outcome.stayed_after_closing)
}

type Verdict = better | no_better | breaks_lunch

// Compares the same days before and after a change.
fn judge(clinic: Office, before: [Outcome], after: [Outcome]) -> Verdict {
  claim if result is :better { is_no_worse(clinic, before, after) }
  claim if is_clear_gain(clinic, before, after) { result is :better }

  keeps_lunch = score.keeps_lunch(clinic.lunch_limit, after)
  if not score.keeps_lunch(clinic.lunch_limit, before) {
    is_closer = keeps_lunch or score.stayed_into_lunch(after) < score.stayed_into_lunch(before)
    return if is_closer { :better } else { :no_better }
  }

  // If two patients leave equally late, moving either one saves no overtime yet. It still counts
  // as progress, so that the other can be moved next.
  saving = score.cost(clinic, before) - score.cost(clinic, after)
  helps = is_worth_a_move(saving, before.size)
    or (saving >= 0
      and is_worth_a_move(score.stayed_late(before) - score.stayed_late(after), before.size))

  if not helps { :no_better } else if keeps_lunch { :better } else { :breaks_lunch }
}

fn costs_nothing(clinic: Office, before: [Outcome], after: [Outcome]) -> Bool {
  claim result == is_free(clinic, before, after)

  score.keeps_lunch(clinic.lunch_limit, after)
    and score.cost(clinic, after) <= score.cost(clinic, before)
    and score.stayed_late(after) <= score.stayed_late(before)
}

fn is_worth_a_move(minutes_saved: Int, day_count: Int) -> Bool {
  minutes_saved > 0 and minutes_saved * days_per_minute_saved >= day_count
}

// Returns the changes that do better than the template on a sample of the days, best first.
fn Search.screened(
  self,
  clinic: Office,
  days: [Luck],
  changes: [Change],
  pass: Int,
) -> List<Change> {
  is_mending_lunch = not score.keeps_lunch(clinic.lunch_limit, @outcomes)
  chosen = if is_mending_lunch { worst_lunch_days(@outcomes) } else { sample_days(days.size, pass) }

  @best_first(clinic, chosen.map(at => copy days[at]), chosen.map(at => @outcomes[at]), changes)
}

// Returns the best of the screened changes, with the finalists ranked again on all of the days.
fn Search.shortlisted(
  self,
  clinic: Office,
  days: [Luck],
  changes: [Change],
  pass: Int,
) -> List<Change> {
  var promising = @screened(clinic, days, changes, pass)
  promising.truncate(shortlist_size)
  others = promising.split_off(min(finalist_count, promising.size))
  @best_first(clinic, days, @outcomes, promising) + others
}

// Returns the changes that do better than the template on these days, where it had the outcomes
// `before`. The one that saves most for each move that it spends is first, and the shorter in a
// tie.
fn Search.best_first(
  self,
  clinic: Office,
  days: [Luck],
  before: [Outcome],
  changes: [Change],
) -> List<Change> {
  claim if score.keeps_lunch(clinic.lunch_limit, @outcomes) {
    every change in changes {
      if @allowance.apply(@plan, change) is some(candidate)
          and is_clear_gain(clinic, before, score.outcomes(clinic, candidate, days)) {
        result.has(change)
      }
    }
  }

  goal = @goal(clinic)
  to_beat = Totals.of(clinic, before)
  spent = @spent(@plan)
  priorities = parallel.map(changes, change => {
    candidate = try @allowance.apply(@plan, change)
    calls = max(@spent(candidate) - spent, 1)
    Priority.of(clinic, goal, to_beat, score.outcomes(clinic, candidate, days), calls)
  })

  var ranked = List<(Priority, Change)>()
  for at, change in changes {
    invariant every done in 0..at {
      if priorities[done] is some(priority) { ranked.has((priority, changes[done])) }
    }

    if priorities[at] is some(priority) { ranked.push((priority, change)) }
  }

  ranked.sort_by(((priority, change)) => (priority.sort_key(), change.distance(@plan.hours)))
  ranked.map(((_, change)) => change)
}

fn Search.goal(self, clinic: Office) -> Goal {
  if score.keeps_lunch(clinic.lunch_limit, @outcomes) { return :lower_score }
  if @mode.are_moves_scarce { :meet_lunch_limit } else { :clear_lunch }
}

// Each pass has its own sample, so a change that's unlucky on one gets another chance.
fn sample_days(day_count: Int, pass: Int) -> List<Int> {
  List.filled_by(min(sample_size, day_count), offset => (pass * sample_size + offset) % day_count)
}

// An ordinary sample could miss the few days that break a strict limit.
fn worst_lunch_days(outcomes: [Outcome]) -> List<Int> {
  worst_lunch_first(outcomes).first_items(sample_size)
}

fn worst_lunch_first(outcomes: [Outcome]) -> List<Int> {
  claim is_permutation(result, range_list(0, outcomes.size))

  var positions = List.filled_by(outcomes.size, at => at)
  positions.sort_by(at => -outcomes[at].lunch_overrun)
  positions
}
