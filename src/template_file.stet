// Reads and writes a draft, which has a line such as "09:30 checkup" or "09:30 checkup for Sato"
// for each booking.
import ./clock { TimeOfDay }
import ./lines { Mistake }
import ./office { Hours, Office }
import ./patients { Patient }
import ./template { Booking, Template }

pub fn parse(clinic: Office, text: Str) -> Template {
  claim if succeeds { result.hours == clinic.hours }

  var bookings = List<Booking>(), names = Set<Text>()
  var all_lines = lines.split(text)
  for edit line in all_lines {
    invariant every taken: Text {
      bookings.count(booking => booking.is_for(taken)) <= Int(names.has(taken))
    }

    start = line.time()
    name = line.word("a type of visit")
    patient: Patient? = if line.has_more() { patients.parse(edit line, start) } else { none }

    visit_type = clinic.visit_types.find_where(visit => visit.name == name)
      else fail line.mistake("the office has no visit called \"{name}\"")
    if not clinic.hours.is_slot(start) { fail line.mistake(why_not_a_slot(clinic.hours, start)) }
    if patient is some(named) {
      if names.has(named.plain_name) { fail line.mistake("\"{named.plain_name}\" is booked twice") }
      names.add(named.plain_name)
    }

    bookings.push(Booking { start, visit_type, patient })
  }

  if bookings.is_empty() {
    fail Mistake { line: none, message: "there are no bookings" }
  }

  Template.new(clinic.hours, bookings)
}

fn why_not_a_slot(hours: Hours, time: TimeOfDay) -> Text {
  reason = if time < hours.opens or time >= hours.closes {
    "is outside opening hours"
  } else if hours.lunch_starts <= time < hours.lunch_ends {
    "is during lunch"
  } else {
    "isn't on the {hours.grid}-minute grid"
  }

  "{clock.format(time)} {reason}"
}

// Writes the template in the form that `parse` reads.
pub fn format(clinic: Office, plan: Template) -> Text {
  var text = ""
  for booking in plan.bookings {
    text.add("{clock.format(booking.start)} {clinic.visit_types[booking.visit_type].name}")
    if booking.patient is some(patient) { text.add(" {patient.file_text()}") }
    text.add("\n")
  }

  text
}
