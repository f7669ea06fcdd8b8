// Chooses the changes that are worth trying on all of the days, and puts them in order.
part of search

const sample_size = 64

// When moves are scarce, a sample's best changes make a shortlist, and the best of those are ranked
// again on all of the days. Thousands of ways to take back a move can look good, and all break the
// lunch limit.
const shortlist_size = 256
const finalist_count = 32

// Returns the changes that do better than the template on a sample of the days, best first.
fn Search.screened(
  self,
  clinic: Office,
  days: [Luck],
  changes: [Change],
  pass: Int,
) -> List<Change> {
  is_mending_lunch = not score.keeps_lunch(clinic.lunch_limit, @outcomes)
  chosen = if is_mending_lunch { worst_lunch_days(@outcomes) } else { sample_days(days.size, pass) }
  @best_first(clinic, chosen.map(at => copy days[at]), chosen.map(at => @outcomes[at]), changes)
}

// Returns the best of the screened changes, with the finalists ranked again on all of the days.
fn Search.shortlisted(
  self,
  clinic: Office,
  days: [Luck],
  changes: [Change],
  pass: Int,
) -> List<Change> {
  var promising = @screened(clinic, days, changes, pass)
  promising.truncate(shortlist_size)
  others = promising.split_off(min(finalist_count, promising.size))
  @best_first(clinic, days, @outcomes, promising) + others
}

// Returns the changes that do better than the template on these days, where it had the outcomes
// `before`. The one that saves most for each move that it spends is first, and the shorter in a
// tie.
fn Search.best_first(
  self,
  clinic: Office,
  days: [Luck],
  before: [Outcome],
  changes: [Change],
) -> List<Change> {
  // It drops no clear gain.
  claim if @goal(clinic) is not :clear_lunch {
    every change in changes {
      if @allowance.apply(@plan, change) is some(candidate)
          and is_clear_gain(clinic, before, score.outcomes(clinic, candidate, days)) {
        result.has(change)
      }
    }
  }

  goal = @goal(clinic)
  to_beat = Totals.of(clinic, before)
  spent = @spent(@plan)
  priorities = parallel.map(changes, change => {
    candidate = try @allowance.apply(@plan, change)
    calls = max(@spent(candidate) - spent, 1)
    Priority.of(clinic, goal, to_beat, score.outcomes(clinic, candidate, days), calls)
  })

  var ranked = List<(Priority, Change)>()
  for at, change in changes {
    invariant every done in 0..at {
      if priorities[done] is some(priority) { ranked.has((priority, changes[done])) }
    }

    if priorities[at] is some(priority) { ranked.push((priority, change)) }
  }

  ranked.sort_by(((priority, change)) => (priority.sort_key(), change.distance(@plan.hours)))
  ranked.map(((_, change)) => change)
}

fn Search.goal(self, clinic: Office) -> Goal {
  if score.keeps_lunch(clinic.lunch_limit, @outcomes) { return :lower_score }
  if @mode.are_moves_scarce { :meet_lunch_limit } else { :clear_lunch }
}

// Each pass has its own sample, so a change that's unlucky on one gets another chance.
fn sample_days(day_count: Int, pass: Int) -> List<Int> {
  List.filled_by(min(sample_size, day_count), offset => (pass * sample_size + offset) % day_count)
}

// An ordinary sample could miss the few days that break a strict limit.
fn worst_lunch_days(outcomes: [Outcome]) -> List<Int> {
  worst_lunch_first(outcomes).first_items(sample_size)
}

fn worst_lunch_first(outcomes: [Outcome]) -> List<Int> {
  claim is_permutation(result, range_list(0, outcomes.size))

  var positions = List.filled_by(outcomes.size, at => at)
  positions.sort_by(at => -outcomes[at].lunch_overrun)
  positions
}
