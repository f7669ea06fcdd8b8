// Everything that's left to chance in a day: who comes, how late, and how long each step takes.
//
// It's drawn before the day is replayed, and doesn't depend on the booked times. So two templates
// with the same visits meet the same patients, and any difference between them is the times' doing.
import random { Rng }
import ./clock { Minutes }
import ./lines { Percent }
import ./office { Office, Spread, VisitType }
import ./template { Template }

// `lengths` has one for each step of the visit.
pub data PatientLuck { comes: Bool, lateness: Minutes, lengths: List<Minutes> }

// `by_type[t][n]` is for the day's nth booking of visit type t.
pub data Luck { by_type: List<List<PatientLuck>> }

// Returns the luck of one numbered day. The same seed and number always give the same day.
pub fn draw(clinic: Office, plan: Template, seed: Int, day_number: Int) -> Luck {
  var rng = random.stream(seed, day_number)
  var by_type = List<List<PatientLuck>>()
  for visit_type, visit in clinic.visit_types {
    count = plan.bookings.count(booking => booking.visit_type == visit_type)
    by_type.push(List.filled_by(count, _ => draw_patient(edit rng, visit)))
  }

  Luck { by_type }
}

// Returns the luck of `count` days in a row.
pub fn draw_days(
  clinic: Office,
  plan: Template,
  seed: Int,
  count: Size,
  first: Int = 1,
) -> List<Luck> {
  List.filled_by(count, offset => draw(clinic, plan, seed, first + offset))
}

// Returns the same day, but with nobody late.
pub fn Luck.on_time(self) -> Luck {
  by_type =
    @by_type.map(patients => patients.map(patient => PatientLuck { ..patient, lateness: 0 }))
  Luck { by_type }
}

// Returns the same day, but with every step taking its usual length.
pub fn Luck.at_usual_lengths(self, clinic: Office) -> Luck {
  by_type = List.filled_by(@by_type.size, visit_type => {
    lengths = clinic.visit_types[visit_type].steps.map(step => step.length.usual)
    @by_type[visit_type].map(patient => PatientLuck { ..patient, lengths })
  })

  Luck { by_type }
}

fn draw_patient(edit rng: Rng, visit: VisitType) -> PatientLuck {
  PatientLuck {
    comes: not happens(edit rng, visit.missed),
    lateness: if happens(edit rng, visit.late) { draw_length(edit rng, visit.lateness) } else { 0 },
    lengths: visit.steps.map(step => draw_length(edit rng, step.length)),
  }
}

fn happens(edit rng: Rng, chance: Percent) -> Bool { rng.below(100) < chance }

// Draws from a triangular distribution: the odds rise in equal steps from the shortest length to
// the usual one, and then fall in equal steps to the longest.
fn draw_length(edit rng: Rng, spread: Spread) -> Minutes {
  claim spread.shortest <= result <= spread.longest

  loop {
    length = rng.between(spread.shortest, spread.longest)
    edge = if length <= spread.usual { spread.shortest } else { spread.longest }
    if rng.between(0, (spread.usual - edge).abs()) <= (length - edge).abs() { return length }
  }
}
