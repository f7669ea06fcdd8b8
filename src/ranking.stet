// How much a change helps, which decides how soon the search tries it.
import ./office { Office }
import ./score { Outcome }

// What the search is after. While the lunch limit is broken, that comes before the score.
pub type Goal =
  | lower_score
  | clear_lunch       // take as many minutes out of lunch as possible
  | meet_lunch_limit  // take out just enough, since going further would waste scarce moves

// How a template does on some days, all added up.
pub data Totals { cost: Int, stayed_into_lunch: Int, stayed_late: Int }

pub fn Totals.of(clinic: Office, days: [Outcome]) -> Totals {
  Totals {
    cost: score.cost(clinic, days),
    stayed_into_lunch: score.stayed_into_lunch(days),
    stayed_late: score.stayed_late(days),
  }
}

// How a change helps, and by how much. The last value in each case only breaks ties.
pub type Priority =
  | meets_lunch_limit(calls: Int, cost: Int)
  | cuts_time_in_lunch(minutes_per_call: Int, cost: Int)
  | lowers_score(saving_per_call: Int, stayed_late: Int)

// Returns the priority of a change that takes this many phone calls, or none if it doesn't help.
pub fn Priority.of(
  clinic: Office,
  goal: Goal,
  before: Totals,
  outcomes: [Outcome],
  calls: Int,
) -> Priority? {
  after = Totals.of(clinic, outcomes)
  match goal {
    :meet_lunch_limit if score.keeps_lunch(clinic.lunch_limit, outcomes) =>
      :meets_lunch_limit(calls, after.cost)
    :meet_lunch_limit | :clear_lunch => {
      if (after.stayed_into_lunch, after.cost) >= (before.stayed_into_lunch, before.cost) {
        return none
      }

      :cuts_time_in_lunch((before.stayed_into_lunch - after.stayed_into_lunch) / calls, after.cost)
    }
    :lower_score => {
      if (after.cost, after.stayed_late) >= (before.cost, before.stayed_late) { return none }
      :lowers_score((before.cost - after.cost) / calls, after.stayed_late)
    }
  }
}

// The lowest goes first.
pub fn Priority.sort_key(self) -> (Int, Int, Int) {
  match self {
    :meets_lunch_limit(calls, cost) => (0, calls, cost)
    :cuts_time_in_lunch(minutes_per_call, cost) => (1, -minutes_per_call, cost)
    :lowers_score(saving_per_call, stayed_late) => (2, -saving_per_call, stayed_late)
  }
}
