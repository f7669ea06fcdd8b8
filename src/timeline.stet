// Tells the story of one replayed day, a visit at a time.
import ./clock
import ./day { Day, Stay, Treatment }
import ./office { Office, VisitType }
import ./pool { Pool }
import ./template { Template }

pub fn text(clinic: Office, plan: Template, record: Day) -> Text {
  var output = ""
  for visit, booking in plan.bookings {
    visit_type = clinic.visit_types[booking.visit_type]
    output.add("{clock.format(booking.start)} {visit_type.name}")
    if booking.patient is some(patient) { output.add(" for {patient.name}") }
    output.add(": ")
    stay = record.stays.first_where(each => each.visit == visit) else {
      output.add("missed\n")
      continue
    }

    lateness = stay.arrived - booking.start
    output.add(if lateness == 0 { "on time" } else { "{lateness} min late" })
    output.add(", {equipment(clinic, visit_type, record, visit)}\n")
    output.add(activities(clinic, visit_type, record, stay))
  }

  output
}

// Lists the visit's chair and sets, as in "chair 1, basic set 3".
fn equipment(clinic: Office, visit_type: VisitType, record: Day, visit: Size) -> Text {
  var text = "chair {unit_number(record.chairs, visit)}"
  for set in visit_type.tray {
    text.add(", {clinic.set_kinds[set.kind].name} set {unit_number(record.sets[set.kind], visit)}")
  }

  text
}

fn unit_number(lender: Pool, visit: Size) -> Int {
  loan = lender.loans.first_where(each => each.visit == visit) else panic("the visit had one")
  loan.unit + 1
}

// Returns a line for each step and each wait, in order.
fn activities(clinic: Office, visit_type: VisitType, record: Day, stay: Stay) -> Text {
  var spans = List<(Int, Int, Text)>()
  for wait in record.waits.filter(each => each.visit == stay.visit) {
    spans.push((wait.from, wait.until, "waits for {wait.cause.describe(clinic)}"))
  }

  for treatment in record.treatments.filter(each => each.visit == stay.visit) {
    spans.push((treatment.from, treatment.until, describe_step(visit_type, record, treatment)))
  }

  spans.sort_by(span => span.0)
  var text = ""
  for (from, until, what) in spans {
    text.add("  {clock.format(from)}-{clock.format(until)}  {what}\n")
  }

  text
}

fn describe_step(visit_type: VisitType, record: Day, treatment: Treatment) -> Text {
  step = visit_type.steps[treatment.step]
  match step.staff {
    :nobody => step.name
    :dentist => "{step.name} (dentist)"
    :hygienist => "{step.name} (hygienist {hygienist_number(record, treatment)})"
    :both => "{step.name} (dentist and hygienist {hygienist_number(record, treatment)})"
  }
}

fn hygienist_number(record: Day, treatment: Treatment) -> Int {
  loan = record.hygienists.loans.first_where(each => {
    each.visit == treatment.visit and each.until == treatment.until
  }) else panic("the step had a hygienist")

  loan.unit + 1
}
