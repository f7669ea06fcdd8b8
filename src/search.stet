// Improves a draft by one change at a time, until no change helps.
//
// The search makes passes, and each goes through the stages that modes.stet lists for its mode. A
// stage may choose its changes on a sample of the days, but only all of the days decide whether one
// is kept. A sample can still lead the search down the wrong path, so in the end it may start again
// from the draft's best single shift.
part search_rules, proofs/search

import parallel
import ./candidates { Reach }
import ./clock { TimeOfDay }
import ./luck { Luck }
import ./modes { Mode, Stage }
import ./moves { Allowance, MaxMoves }
import ./office { Office }
import ./ranking { Goal, Priority, Totals }
import ./score { Outcome }
import ./template { Change, Template, same_visits }

const sample_size = 64

// When moves are scarce, a sample's best changes make a shortlist, and the best of those are ranked
// again on all of the days. Thousands of ways to take back a move can look good, and all break the
// lunch limit.
const shortlist_size = 256
const finalist_count = 32

// A change has to save a minute in this many days. Less is likely chance, and isn't worth a move.
const days_per_minute_saved = 10

pub data Revision {
  plan: Template,
  keeps_lunch: Bool = true,  // if not, `plan` is the draft
  kept: Int = 0,
  rejected_for_lunch: Int = 0,  // changes that would have been kept, but for the lunch limit
}

pub fn revise(
  clinic: Office,
  draft: Template,
  days: [Luck],
  max_moves: MaxMoves? = none,
) -> Revision {
  spec allowed = Allowance { draft, max_moves }
  spec limit = clinic.lunch_limit
  spec revised = score.outcomes(clinic, result.plan, days)

  // It has just the draft's visits, on the draft's grid.
  claim same_visits(result.plan, draft) and result.plan.hours == draft.hours

  // Each named patient is there once, with their own type of visit, at a time that their line
  // allows.
  claim every booked in draft.bookings { template.keeps_appointment(result.plan, booked) } by {
    template.appointment_is_kept(draft, result.plan, booked)
  }

  // No more bookings are moved than the manager allows.
  claim if max_moves is some(most) { moves.missing_from(draft, result.plan) <= most }
  claim if max_moves is some(most) {
    draft.bookings.count(booked => not result.plan.bookings.has(booked)) <= most
  }

  // Nobody is phoned for nothing: no trade of times would spare a call, and no named patient could
  // go back to their draft time at no cost.
  claim moves.has_no_needless_move(draft, result.plan)
  claim nobody_could_go_back(clinic, days, allowed, result.plan)

  // The manager is never handed a new template that breaks the lunch limit.
  claim result.keeps_lunch or result.plan == draft
  claim result.keeps_lunch == score.keeps_lunch(limit, revised)

  // A draft that keeps the limit is never made worse.
  claim is_no_worse(clinic, score.outcomes(clinic, draft, days), revised)

  // It never gives up where one shift of the draft would keep the limit.
  claim if not result.keeps_lunch and max_moves != 0 {
    after_every_shift(clinic, days, draft, after => not score.keeps_lunch(limit, after))
  }

  // Scarce moves never do clearly less good than one shift of the draft would have.
  claim if max_moves is some(most) and most >= 1 {
    after_every_shift(clinic, days, draft, after => not is_clear_gain(clinic, revised, after))
  }

  // No shift, swap or slide is left that keeps the limit and saves a tenth of a minute a day. With
  // any name or `--max-moves`, that covers every slot that a booking's line allows.
  claim if result.keeps_lunch
      and candidates.list(result.plan, promised_reach(allowed)) returns listed {
    no_clear_gain_is_left(clinic, days, allowed, result.plan, listed)
      and (is_plain(allowed) or candidates.has_every_shift(result.plan, listed))
  }

  proof moves.nothing_is_missing_from_itself(draft)
  allowance = Allowance { draft, max_moves }
  mode = Mode.of(allowance)
  var search = Search {
    allowance,
    mode,
    plan: draft,
    outcomes: score.outcomes(clinic, draft, days),
  }

  search.improve(clinic, days)
  if search.better_start(clinic, days) is some(plan) {
    search = Search { allowance, mode, plan, outcomes: score.outcomes(clinic, plan, days), kept: 1 }
    search.improve(clinic, days)
  }

  if not score.keeps_lunch(clinic.lunch_limit, search.outcomes) {
    // The changes that it made only got closer to the limit. They're all thrown away because they
    // still break it, so those are the ones that the manager is told were rejected.
    return Revision { plan: draft, keeps_lunch: false, rejected_for_lunch: search.kept }
  }

  Revision { plan: search.plan, kept: search.kept, rejected_for_lunch: search.rejected.size }
}

// The best template so far, and how it does on each of the days.
type Search {
  allowance: Allowance,
  mode: Mode,
  plan: Template,
  outcomes: List<Outcome>,
  kept: Int = 0,
  rejected: Set<Change> = Set(),
}

// Makes changes until none helps.
fn Search.improve(edit self, clinic: Office, days: [Luck]) {
  proved require @is_sound(clinic, days)
  claim @follows(old self, clinic, days)
  claim @is_finished(clinic, days)

  var pass = 0
  loop {
    invariant @follows(old self, clinic, days)

    if not @make_pass(clinic, days, pass) { break }
    pass += 1
  }
}

// Goes through the mode's stages until one keeps a change. Returns whether any did.
fn Search.make_pass(edit self, clinic: Office, days: [Luck], pass: Int) -> Bool {
  proved require @is_sound(clinic, days)
  claim @follows(old self, clinic, days)
  claim result or @is_finished(clinic, days)

  stages = @mode.stages()
  for at, stage in stages {
    invariant @follows(old self, clinic, days)
    invariant every done in stages[..at] { is_settled(clinic, days, @allowance, @plan, done) }

    if @try_stage(clinic, days, stage, pass) { return true }
  }

  false
}

// Returns whether any change was kept.
fn Search.try_stage(edit self, clinic: Office, days: [Luck], stage: Stage, pass: Int) -> Bool {
  proved require @is_sound(clinic, days)
  proved require if stage is :best_first(_) { @mode.are_moves_scarce }
  claim @follows(old self, clinic, days)
  claim if not result {
    @plan == old @plan and is_settled(clinic, days, @allowance, @plan, stage)
  }

  changes = match stage {
    :screened(reach) => @screened(clinic, days, candidates.list(@plan, reach), pass)
    :shortlisted(reach) => @shortlisted(clinic, days, candidates.list(@plan, reach), pass)
    :exchanges => @shortlisted(clinic, days, candidates.exchanges(@allowance, @plan), pass)
    :in_turn(reach) => candidates.list(@plan, reach)
    :best_first(reach) => @best_first(clinic, days, @outcomes, candidates.list(@plan, reach))
    :put_backs => return @undo_idle_moves(clinic, days)
  }

  @try_each(clinic, days, changes)
}

// How many scarce moves the template uses up.
fn Search.spent(self, plan: Template) -> Int {
  if @mode.are_moves_scarce { moves.count(@allowance.draft, plan) } else { 0 }
}

// Returns the draft after its best single shift, if that keeps the lunch limit where the search
// didn't, or makes clearly better use of scarce moves.
fn Search.better_start(self, clinic: Office, days: [Luck]) -> Template? {
  claim if result is some(best) {
    after = score.outcomes(clinic, best, days)
    @allowance.admits(best)
      and score.keeps_lunch(clinic.lunch_limit, after)
      and is_no_worse(clinic, @outcomes, after)
  }

  claim if @allowance.max_moves != 0 {
    after_every_shift(clinic, days, @allowance.draft, after => {
      if result is some(best) {
        is_no_worse(clinic, after, score.outcomes(clinic, best, days))
      } else if score.keeps_lunch(clinic.lunch_limit, after) {
        score.keeps_lunch(clinic.lunch_limit, @outcomes)
          and not (@mode.are_moves_scarce and is_clear_gain(clinic, @outcomes, after))
      }
    })
  }

  keeps_lunch = score.keeps_lunch(clinic.lunch_limit, @outcomes)
  if keeps_lunch and not @mode.are_moves_scarce { return none }

  best = try best_within_lunch_limit(
    clinic,
    @allowance.draft,
    candidates.single_shifts(@allowance),
    days,
  )
  saving = score.cost(clinic, @outcomes) - score.cost(clinic, score.outcomes(clinic, best, days))
  if keeps_lunch and not is_worth_a_move(saving, @outcomes.size) { return none }
  best
}

// Returns the template after the change that scores best of those that keep the lunch limit, or the
// first in a tie.
fn best_within_lunch_limit(
  clinic: Office,
  plan: Template,
  changes: [Change],
  days: [Luck],
) -> Template? {
  claim if result is some(best) {
    any change in changes { plan.changed(change) == best }
  }

  claim if result is some(best) and score.outcomes(clinic, best, days) returns chosen {
    score.keeps_lunch(clinic.lunch_limit, chosen)
  }

  claim every change in changes {
    if plan.changed(change) is some(candidate)
        and score.outcomes(clinic, candidate, days) returns after
        and score.keeps_lunch(clinic.lunch_limit, after) {
      result is some(best)
        and if score.outcomes(clinic, best, days) returns chosen {
          score.cost(clinic, chosen) <= score.cost(clinic, after)
        }
    }
  }

  order = worst_lunch_first(score.outcomes(clinic, plan, days))
  costs = parallel.map(changes, change => {
    after = try score.outcomes_within_limit(clinic, try plan.changed(change), days, order)
    some(score.cost(clinic, after))
  })

  best = try costs.find_min_by(cost => (cost is none, cost else 0))
  if costs[best] is none { return none }
  plan.changed(changes[best])
}

// Tries the changes in turn on all of the days, and keeps each that helps, until one spends a
// scarce move. Returns whether any helped.
fn Search.try_each(edit self, clinic: Office, days: [Luck], changes: [Change]) -> Bool {
  proved require @is_sound(clinic, days)
  claim @follows(old self, clinic, days)
  claim if not result {
    @plan == old @plan and no_clear_gain_is_left(clinic, days, @allowance, @plan, changes)
  }

  proof template.no_name_appears(@allowance.draft, @plan)
  var has_improved = false
  for at, change in changes {
    invariant @follows(old self, clinic, days)
    invariant if not has_improved {
      @plan == old @plan and no_clear_gain_is_left(clinic, days, @allowance, @plan, changes[..at])
    }

    candidate = @allowance.apply(@plan, change) else continue
    outcomes = score.outcomes(clinic, candidate, days)
    match judge(clinic, @outcomes, outcomes) {
      :better => {
        spends_a_move = @spent(candidate) > @spent(@plan)
        @plan = candidate
        @outcomes = outcomes
        @kept += 1
        has_improved = true
        if spends_a_move { break }  // The rest have to be ranked afresh.
      }
      :breaks_lunch => @rejected.add(change)
      :no_better => {}
    }
  }

  has_improved
}

// Puts each named patient back at their draft time, if that costs nothing. Returns whether any went
// back. A slide can take someone along for nothing, and a later change can make a move pointless.
fn Search.undo_idle_moves(edit self, clinic: Office, days: [Luck]) -> Bool {
  proved require @is_sound(clinic, days)
  claim @follows(old self, clinic, days)
  claim if not result {
    @plan == old @plan and nobody_could_go_back(clinic, days, @allowance, @plan)
  }

  var has_undone = false
  put_backs = candidates.put_backs(@allowance.draft, @plan)
  for at, change in put_backs {
    invariant @follows(old self, clinic, days)
    invariant if not has_undone {
      @plan == old @plan and every tried in put_backs[..at] {
        is_allowed_at_a_cost(clinic, days, @allowance, @plan, tried)
      }
    }

    proof moves.going_back_needs_no_room(@allowance.draft, @plan, change)
    restored = @allowance.apply(@plan, change) else continue
    outcomes = score.outcomes(clinic, restored, days)
    if costs_nothing(clinic, @outcomes, outcomes) {
      @plan = restored
      @outcomes = outcomes
      @kept += 1
      has_undone = true
    }
  }

  has_undone
}

type Verdict = better | no_better | breaks_lunch

// Compares the same days before and after a change.
fn judge(clinic: Office, before: [Outcome], after: [Outcome]) -> Verdict {
  claim if result is :better { is_no_worse(clinic, before, after) }
  claim if is_clear_gain(clinic, before, after) { result is :better }

  keeps_lunch = score.keeps_lunch(clinic.lunch_limit, after)
  if not score.keeps_lunch(clinic.lunch_limit, before) {
    is_closer = keeps_lunch or score.stayed_into_lunch(after) < score.stayed_into_lunch(before)
    return if is_closer { :better } else { :no_better }
  }

  // If two patients leave equally late, moving either one saves no overtime yet. It still counts
  // as progress, so that the other can be moved next.
  saving = score.cost(clinic, before) - score.cost(clinic, after)
  helps = is_worth_a_move(saving, before.size)
    or (saving >= 0
      and is_worth_a_move(score.stayed_late(before) - score.stayed_late(after), before.size))

  if not helps { :no_better } else if keeps_lunch { :better } else { :breaks_lunch }
}

fn costs_nothing(clinic: Office, before: [Outcome], after: [Outcome]) -> Bool {
  claim result == is_free(clinic, before, after)

  score.keeps_lunch(clinic.lunch_limit, after)
    and score.cost(clinic, after) <= score.cost(clinic, before)
    and score.stayed_late(after) <= score.stayed_late(before)
}

fn is_worth_a_move(minutes_saved: Int, day_count: Int) -> Bool {
  minutes_saved > 0 and minutes_saved * days_per_minute_saved >= day_count
}

// Returns the changes that do better than the template on a sample of the days, best first.
fn Search.screened(
  self,
  clinic: Office,
  days: [Luck],
  changes: [Change],
  pass: Int,
) -> List<Change> {
  is_mending_lunch = not score.keeps_lunch(clinic.lunch_limit, @outcomes)
  chosen = if is_mending_lunch { worst_lunch_days(@outcomes) } else { sample_days(days.size, pass) }

  @best_first(clinic, chosen.map(at => copy days[at]), chosen.map(at => @outcomes[at]), changes)
}

// Returns the best of the screened changes, with the finalists ranked again on all of the days.
fn Search.shortlisted(
  self,
  clinic: Office,
  days: [Luck],
  changes: [Change],
  pass: Int,
) -> List<Change> {
  var promising = @screened(clinic, days, changes, pass)
  promising.truncate(shortlist_size)
  others = promising.split_off(min(finalist_count, promising.size))
  @best_first(clinic, days, @outcomes, promising) + others
}

// Returns the changes that do better than the template on these days, where it had the outcomes
// `before`. The one that saves most for each move that it spends is first, and the shorter in a
// tie.
fn Search.best_first(
  self,
  clinic: Office,
  days: [Luck],
  before: [Outcome],
  changes: [Change],
) -> List<Change> {
  // It drops no clear gain.
  claim if @goal(clinic) is not :clear_lunch {
    every change in changes {
      if @allowance.apply(@plan, change) is some(candidate)
          and is_clear_gain(clinic, before, score.outcomes(clinic, candidate, days)) {
        result.has(change)
      }
    }
  }

  goal = @goal(clinic)
  to_beat = Totals.of(clinic, before)
  spent = @spent(@plan)
  priorities = parallel.map(changes, change => {
    candidate = try @allowance.apply(@plan, change)
    calls = max(@spent(candidate) - spent, 1)
    Priority.of(clinic, goal, to_beat, score.outcomes(clinic, candidate, days), calls)
  })

  var ranked = List<(Priority, Change)>()
  for at, change in changes {
    invariant every done in 0..at {
      if priorities[done] is some(priority) { ranked.has((priority, changes[done])) }
    }

    if priorities[at] is some(priority) { ranked.push((priority, change)) }
  }

  ranked.sort_by(((priority, change)) => (priority.sort_key(), change.distance(@plan.hours)))
  ranked.map(((_, change)) => change)
}

fn Search.goal(self, clinic: Office) -> Goal {
  if score.keeps_lunch(clinic.lunch_limit, @outcomes) { return :lower_score }
  if @mode.are_moves_scarce { :meet_lunch_limit } else { :clear_lunch }
}

// Each pass has its own sample, so a change that's unlucky on one gets another chance.
fn sample_days(day_count: Int, pass: Int) -> List<Int> {
  List.filled_by(min(sample_size, day_count), offset => (pass * sample_size + offset) % day_count)
}

// An ordinary sample could miss the few days that break a strict limit.
fn worst_lunch_days(outcomes: [Outcome]) -> List<Int> {
  worst_lunch_first(outcomes).first_items(sample_size)
}

fn worst_lunch_first(outcomes: [Outcome]) -> List<Int> {
  claim is_permutation(result, range_list(0, outcomes.size))

  var positions = List.filled_by(outcomes.size, at => at)
  positions.sort_by(at => -outcomes[at].lunch_overrun)
  positions
}
