// Improves a draft by one change at a time, until no change helps.
//
// The search makes passes, and each goes through the stages that modes.stet lists for its mode. A
// stage may choose its changes on a sample of the days, but only all of the days decide whether one
// is kept. A sample can still lead the search down the wrong path, so in the end it may start again
// from the draft's best single shift.
part search_rules, search_screening, proofs/search

import parallel
import ./candidates { Reach }
import ./clock { TimeOfDay }
import ./luck { Luck }
import ./modes { Mode, Stage }
import ./moves { Allowance, MaxMoves }
import ./office { Office }
import ./ranking { Goal, Priority, Totals }
import ./score { Outcome }
import ./template { Change, Template, same_visits }

// A change has to save a minute in this many days. Less is likely chance, and isn't worth a move.
const days_per_minute_saved = 10

pub data Revision {
  plan: Template,
  keeps_lunch: Bool = true,  // if not, `plan` is the draft
  kept: Int = 0,
  rejected_for_lunch: Int = 0,  // changes that would have been kept, but for the lunch limit
}

pub fn revise(
  clinic: Office,
  draft: Template,
  days: [Luck],
  max_moves: MaxMoves? = none,
) -> Revision {
  spec allowed = Allowance { draft, max_moves }
  spec limit = clinic.lunch_limit
  spec revised = score.outcomes(clinic, result.plan, days)

  // It has just the draft's visits, on the draft's grid.
  claim same_visits(result.plan, draft) and result.plan.hours == draft.hours

  // Each named patient is there once, with their own type of visit, at a time that their line
  // allows.
  claim every booked in draft.bookings { template.keeps_appointment(result.plan, booked) } by {
    template.appointment_is_kept(draft, result.plan, booked)
  }

  // No more bookings are moved than the manager allows.
  claim if max_moves is some(most) { moves.missing_from(draft, result.plan) <= most }
  claim if max_moves is some(most) {
    draft.bookings.count(booked => not result.plan.bookings.has(booked)) <= most
  }

  // Nobody is phoned for nothing: no trade of times would spare a call, and no named patient could
  // go back to their draft time at no cost.
  claim moves.has_no_needless_move(draft, result.plan)
  claim nobody_could_go_back(clinic, days, allowed, result.plan)

  // The manager is never handed a new template that breaks the lunch limit.
  claim result.keeps_lunch or result.plan == draft
  claim result.keeps_lunch == score.keeps_lunch(limit, revised)

  // A draft that keeps the limit is never made worse.
  claim is_no_worse(clinic, score.outcomes(clinic, draft, days), revised)

  // It never gives up where one shift of the draft would keep the limit.
  claim if not result.keeps_lunch and max_moves != 0 {
    after_every_shift(clinic, days, draft, after => not score.keeps_lunch(limit, after))
  }

  // Scarce moves never do clearly less good than one shift of the draft would have.
  claim if max_moves is some(most) and most >= 1 {
    after_every_shift(clinic, days, draft, after => not is_clear_gain(clinic, revised, after))
  }

  // No shift, swap or slide is left that keeps the limit and saves a tenth of a minute a day. With
  // any name or `--max-moves`, that covers every slot that a booking's line allows.
  claim if result.keeps_lunch
      and candidates.list(result.plan, promised_reach(allowed)) returns listed {
    no_clear_gain_is_left(clinic, days, allowed, result.plan, listed)
      and (is_plain(allowed) or candidates.has_every_shift(result.plan, listed))
  }

  // The draft moves nobody, so any allowance admits it as a start.
  proof moves.nothing_is_missing_from_itself(draft)
  allowance = Allowance { draft, max_moves }
  var search = Search.new(clinic, days, allowance, draft, kept: 0)
  search.improve(clinic, days)
  if search.better_start(clinic, days) is some(shifted) {
    search = Search.new(clinic, days, allowance, shifted, kept: 1)
    search.improve(clinic, days)
  }

  if not score.keeps_lunch(clinic.lunch_limit, search.outcomes) {
    // The changes that it made only got closer to the limit. They're all thrown away because they
    // still break it, so those are the ones that the manager is told were rejected.
    return Revision { plan: draft, keeps_lunch: false, rejected_for_lunch: search.kept }
  }

  Revision { plan: search.plan, kept: search.kept, rejected_for_lunch: search.rejected.size }
}

// The best template so far, and how it does on each of the days.
type Search {
  allowance: Allowance,
  mode: Mode,
  plan: Template,
  outcomes: List<Outcome>,
  kept: Int = 0,
  rejected: Set<Change> = Set(),
}

// Begins from a plan that's `kept` changes away from the draft.
fn Search.new(
  clinic: Office,
  days: [Luck],
  allowance: Allowance,
  plan: Template,
  kept: Int,
) -> Search {
  outcomes = score.outcomes(clinic, plan, days)
  Search { allowance, mode: Mode.of(allowance), plan, outcomes, kept }
}

// Makes changes until none helps.
fn Search.improve(edit self, clinic: Office, days: [Luck]) {
  proved require @is_sound(clinic, days)
  claim @follows(old self, clinic, days)
  claim @is_finished(clinic, days)

  var pass = 0
  loop {
    if not @make_pass(clinic, days, pass) { break }
    pass += 1
  }
}

// Goes through the mode's stages until one keeps a change. Returns whether any did.
fn Search.make_pass(edit self, clinic: Office, days: [Luck], pass: Int) -> Bool {
  proved require @is_sound(clinic, days)
  claim @follows(old self, clinic, days)
  claim result or @is_finished(clinic, days)

  stages = @mode.stages()
  for at, stage in stages {
    invariant every done in stages[..at] { is_settled(clinic, days, @allowance, @plan, done) }

    if @try_stage(clinic, days, stage, pass) { return true }
  }

  false
}

// Returns whether any change was kept.
fn Search.try_stage(edit self, clinic: Office, days: [Luck], stage: Stage, pass: Int) -> Bool {
  proved require @is_sound(clinic, days)
  proved require if stage is :best_first(_) { @mode.are_moves_scarce }
  claim @follows(old self, clinic, days)
  claim if not result {
    @plan == old @plan and is_settled(clinic, days, @allowance, @plan, stage)
  }

  changes = match stage {
    :screened(reach) => @screened(clinic, days, candidates.list(@plan, reach), pass)
    :shortlisted(reach) => @shortlisted(clinic, days, candidates.list(@plan, reach), pass)
    :exchanges => @shortlisted(clinic, days, candidates.exchanges(@allowance, @plan), pass)
    :in_turn(reach) => candidates.list(@plan, reach)
    :best_first(reach) => @best_first(clinic, days, @outcomes, candidates.list(@plan, reach))
    :put_backs => return @undo_idle_moves(clinic, days)
  }

  @try_each(clinic, days, changes)
}

// How many scarce moves the template uses up.
fn Search.spent(self, plan: Template) -> Int {
  if @mode.are_moves_scarce { moves.count(@allowance.draft, plan) } else { 0 }
}

// Tries the changes in turn on all of the days, and keeps each that helps, until one spends a
// scarce move. Returns whether any helped.
fn Search.try_each(edit self, clinic: Office, days: [Luck], changes: [Change]) -> Bool {
  proved require @is_sound(clinic, days)
  claim @follows(old self, clinic, days)
  claim if not result {
    @plan == old @plan and no_clear_gain_is_left(clinic, days, @allowance, @plan, changes)
  }

  proof template.no_name_appears(@allowance.draft, @plan)
  var has_improved = false
  for change in changes {
    invariant @follows(old self, clinic, days)

    candidate = @allowance.apply(@plan, change) else continue
    outcomes = score.outcomes(clinic, candidate, days)
    match judge(clinic, @outcomes, outcomes) {
      :better => {
        spends_a_move = @spent(candidate) > @spent(@plan)
        @plan = candidate
        @outcomes = outcomes
        @kept += 1
        has_improved = true
        if spends_a_move { break }  // The rest have to be ranked afresh.
      }
      :breaks_lunch => @rejected.add(change)
      :no_better => {}
    }
  }

  has_improved
}

// Puts each named patient back at their draft time, if that costs nothing. Returns whether any went
// back. A slide can take someone along for nothing, and a later change can make a move pointless.
fn Search.undo_idle_moves(edit self, clinic: Office, days: [Luck]) -> Bool {
  proved require @is_sound(clinic, days)
  claim @follows(old self, clinic, days)
  claim if not result {
    @plan == old @plan and nobody_could_go_back(clinic, days, @allowance, @plan)
  }

  var has_undone = false
  put_backs = candidates.put_backs(@allowance.draft, @plan)
  for at, change in put_backs {
    invariant @follows(old self, clinic, days)
    invariant if not has_undone {
      @plan == old @plan and every tried in put_backs[..at] {
        is_allowed_at_a_cost(clinic, days, @allowance, @plan, tried)
      }
    }

    proof moves.going_back_needs_no_room(@allowance.draft, @plan, change)
    restored = @allowance.apply(@plan, change) else continue
    outcomes = score.outcomes(clinic, restored, days)
    if costs_nothing(clinic, @outcomes, outcomes) {
      @plan = restored
      @outcomes = outcomes
      @kept += 1
      has_undone = true
    }
  }

  has_undone
}

// Returns the draft after its best single shift, if that keeps the lunch limit where the search
// didn't, or makes clearly better use of scarce moves.
fn Search.better_start(self, clinic: Office, days: [Luck]) -> Template? {
  claim if result is some(best) {
    after = score.outcomes(clinic, best, days)
    @allowance.admits(best)
      and score.keeps_lunch(clinic.lunch_limit, after)
      and is_no_worse(clinic, @outcomes, after)
  }

  claim if @allowance.max_moves != 0 {
    after_every_shift(clinic, days, @allowance.draft, after => {
      if result is some(best) {
        is_no_worse(clinic, after, score.outcomes(clinic, best, days))
      } else if score.keeps_lunch(clinic.lunch_limit, after) {
        score.keeps_lunch(clinic.lunch_limit, @outcomes)
          and not (@mode.are_moves_scarce and is_clear_gain(clinic, @outcomes, after))
      }
    })
  }

  keeps_lunch = score.keeps_lunch(clinic.lunch_limit, @outcomes)
  if keeps_lunch and not @mode.are_moves_scarce { return none }

  shifts = candidates.single_shifts(@allowance)
  best = try best_within_lunch_limit(clinic, @allowance.draft, shifts, days)
  saving = score.cost(clinic, @outcomes) - score.cost(clinic, score.outcomes(clinic, best, days))
  if keeps_lunch and not is_worth_a_move(saving, @outcomes.size) { return none }
  best
}

// Returns the template after the change that scores best of those that keep the lunch limit, or the
// first in a tie.
fn best_within_lunch_limit(
  clinic: Office,
  plan: Template,
  changes: [Change],
  days: [Luck],
) -> Template? {
  claim if result is some(best) {
    any change in changes { plan.changed(change) == best }
  }

  claim if result is some(best) and score.outcomes(clinic, best, days) returns chosen {
    score.keeps_lunch(clinic.lunch_limit, chosen)
  }

  claim every change in changes {
    if plan.changed(change) is some(candidate)
        and score.outcomes(clinic, candidate, days) returns after
        and score.keeps_lunch(clinic.lunch_limit, after) {
      result is some(best)
        and if score.outcomes(clinic, best, days) returns chosen {
          score.cost(clinic, chosen) <= score.cost(clinic, after)
        }
    }
  }

  order = worst_lunch_first(score.outcomes(clinic, plan, days))
  costs = parallel.map(changes, change => {
    after = try score.outcomes_within_limit(clinic, try plan.changed(change), days, order)
    some(score.cost(clinic, after))
  })

  best = try costs.find_min_by(cost => (cost is none, cost else 0))
  if costs[best] is none { return none }
  plan.changed(changes[best])
}

type Verdict = better | no_better | breaks_lunch

// Compares the same days before and after a change.
fn judge(clinic: Office, before: [Outcome], after: [Outcome]) -> Verdict {
  claim if result is :better { is_no_worse(clinic, before, after) }
  claim if is_clear_gain(clinic, before, after) { result is :better }

  keeps_lunch = score.keeps_lunch(clinic.lunch_limit, after)
  if not score.keeps_lunch(clinic.lunch_limit, before) {
    is_closer = keeps_lunch or score.stayed_into_lunch(after) < score.stayed_into_lunch(before)
    return if is_closer { :better } else { :no_better }
  }

  // If two patients leave equally late, moving either one saves no overtime yet. It still counts
  // as progress, so that the other can be moved next.
  saving = score.cost(clinic, before) - score.cost(clinic, after)
  helps = is_worth_a_move(saving, before.size)
    or (saving >= 0
      and is_worth_a_move(score.stayed_late(before) - score.stayed_late(after), before.size))

  if not helps { :no_better } else if keeps_lunch { :better } else { :breaks_lunch }
}

fn costs_nothing(clinic: Office, before: [Outcome], after: [Outcome]) -> Bool {
  claim result == is_free(clinic, before, after)

  score.keeps_lunch(clinic.lunch_limit, after)
    and score.cost(clinic, after) <= score.cost(clinic, before)
    and score.stayed_late(after) <= score.stayed_late(before)
}

fn is_worth_a_move(minutes_saved: Int, day_count: Int) -> Bool {
  minutes_saved > 0 and minutes_saved * days_per_minute_saved >= day_count
}
