// The tables that the manager reads.
import unicode { Align }
import ./clock
import ./day { Cause }
import ./forecast { Forecast, Waiting }
import ./luck { Luck }
import ./moves
import ./office { LunchLimit, Office }
import ./score { Outcome }
import ./search { Revision }
import ./template { Booking, Template }

// One template's figures, under a heading such as "Draft".
type Column { title: Text, plan: Template, forecast: Forecast }

fn Column.new(title: Str, clinic: Office, plan: Template, days: [Luck]) -> Column {
  Column { title, plan, forecast: forecast.rehearse(clinic, plan, days) }
}

// Reports on a draft as it stands.
pub fn replay(clinic: Office, draft: Template, days: [Luck]) -> Text {
  columns = [Column("Draft", clinic, draft, days)]
  sections = [
    introduction(draft, days),
    bookings_table(clinic, draft, columns[0].forecast),
    summary_table(clinic, columns),
    causes_table(clinic, columns),
    what_if_tables(clinic, columns, days),
    lunch_verdict(clinic, "draft", columns[0]),
  ]
  sections.join("\n")
}

// Reports on a revision, beside its draft. The search has fitted the revision to `days`, which
// flatters it a little, so it's also tried on `unseen_days`.
pub fn revision(
  clinic: Office,
  draft: Template,
  revised: Revision,
  days: [Luck],
  unseen_days: [Luck],
) -> Text {
  columns = [Column("Draft", clinic, draft, days), Column("Revised", clinic, revised.plan, days)]
  sections = [
    introduction(draft, days) + search_summary(draft, revised),
    revised_table(clinic, draft, revised.plan, columns[1].forecast),
    summary_table(clinic, columns),
    causes_table(clinic, columns),
    what_if_tables(clinic, columns, days),
    other_days_table("On days that the search didn't see", clinic, columns, unseen_days),
    lunch_verdict(clinic, "draft", columns[0])
      + lunch_verdict(clinic, "revised template", columns[1]),
  ]
  sections.join("\n")
}

fn search_summary(draft: Template, revised: Revision) -> Text {
  kept = revised.kept.with_noun("change", "changes")
  "Kept {kept}, and rejected {revised.rejected_for_lunch} for breaking the lunch limit.\n"
    + "Bookings moved: {moves.count(draft, revised.plan)} of {draft.bookings.size}.\n"
}

fn introduction(plan: Template, days: [Luck]) -> Text {
  visits = plan.bookings.size.with_noun("visit", "visits")
  "Rehearsed {days.size.with_noun("day", "days")} of {visits}. Lengths are averages, in minutes.\n"
}

fn bookings_table(clinic: Office, plan: Template, expected: Forecast) -> Text {
  waits_table(clinic, booking_rows(clinic, plan), expected)
}

fn revised_table(clinic: Office, draft: Template, plan: Template, expected: Forecast) -> Text {
  var cells = List<Text>.filled(plan.bookings.size, "")
  for move in moves.list(draft, plan) { cells[move.visit] = clock.format(move.was) }

  var rows = booking_rows(clinic, plan)
  rows[0].push("Was")
  for visit, cell in cells { rows[visit + 1].push(cell) }

  waits_table(clinic, rows, expected)
}

// Returns the headings, and then a row for each booking.
fn booking_rows(clinic: Office, plan: Template) -> List<List<Text>> {
  var rows: List<List<Text>> = [["Time", "Visit"]]
  for booking in plan.bookings {
    rows.push([clock.format(booking.start), clinic.visit_types[booking.visit_type].name])
  }

  if plan.has_names() {
    rows[0].push("Patient")
    for visit, booking in plan.bookings { rows[visit + 1].push(booking.name()) }
  }

  rows
}

// Lays out the headings and the bookings' rows, with each one's waiting at its end.
fn waits_table(clinic: Office, take rows: List<List<Text>>, expected: Forecast) -> Text {
  alignments = List.filled(rows[0].size, Align.left) + [:right]
  rows[0].append(["Wait", "Mostly for"])
  for visit, waiting in expected.by_booking {
    rows[visit + 1].append(waiting_cells(clinic, waiting))
  }

  unicode.format_table(rows, alignments)
}

fn waiting_cells(clinic: Office, waiting: Waiting) -> List<Text> {
  wait = average(waiting.minutes(), waiting.patients)
  if waiting.main_cause() is some(cause) { [wait, cause.describe(clinic)] } else { [wait] }
}

fn summary_table(clinic: Office, columns: [Column]) -> Text {
  comparison("Expected", columns, [
    wait_row(columns),
    row("Patients who wait over {forecast.long_wait_minutes} min", columns, expected => {
      percent(expected.everyone.long_waits, expected.everyone.patients)
    }),
    daily_row("Overtime", columns, outcome => outcome.overtime),
    row("Days with overtime", columns, expected => {
      percent(expected.outcomes.count(outcome => outcome.overtime > 0), expected.outcomes.size)
    }),
    daily_row("Lunch overrun", columns, outcome => outcome.lunch_overrun),
    lunch_limit_row(clinic.lunch_limit, columns),
  ])
}

// Shows how much of the delay is down to chance, by replaying the same days without it.
fn what_if_tables(clinic: Office, columns: [Column], days: [Luck]) -> Text {
  on_time =
    other_days_table("If nobody came late", clinic, columns, days.map(luck => luck.on_time()))
  usual_days = days.map(luck => luck.at_usual_lengths(clinic))
  on_time + "\n" + other_days_table("If each step took its usual time", clinic, columns, usual_days)
}

// Gives the main figures for the same templates on other days.
fn other_days_table(heading: Str, clinic: Office, originals: [Column], days: [Luck]) -> Text {
  columns = originals.map(column => Column(column.title, clinic, column.plan, days))
  comparison(heading, columns, [
    wait_row(columns),
    daily_row("Overtime", columns, outcome => outcome.overtime),
    lunch_limit_row(clinic.lunch_limit, columns),
  ])
}

fn wait_row(columns: [Column]) -> List<Text> {
  row("Wait per patient", columns, expected => {
    average(expected.everyone.minutes(), expected.everyone.patients)
  })
}

fn daily_row(label: Str, columns: [Column], minutes: fn(Outcome) -> Int) -> List<Text> {
  row(label, columns, expected => average(expected.outcomes.sum(minutes), expected.outcomes.size))
}

fn lunch_limit_row(limit: LunchLimit, columns: [Column]) -> List<Text> {
  row("Days at most {limit.minutes} min into lunch", columns, expected => {
    percent(score.days_within(limit, expected.outcomes), expected.outcomes.size)
  })
}

// Lists the causes that anyone waited for, with the last column's worst first.
fn causes_table(clinic: Office, columns: [Column]) -> Text {
  var causes = List<Cause>()
  for column in columns {
    for cause, _ in column.forecast.everyone.minutes_by_cause { causes.push_unique(cause) }
  }

  if causes.is_empty() { return "Nobody waited.\n" }
  causes.sort_by(cause => -columns[columns.size - 1].forecast.everyone.minutes_for(cause))
  comparison("Waiting per day, by cause", columns, causes.map(cause => {
    row("For {cause.describe(clinic)}", columns, expected => {
      average(expected.everyone.minutes_for(cause), expected.outcomes.size)
    })
  }))
}

fn lunch_verdict(clinic: Office, subject: Str, column: Column) -> Text {
  limit = clinic.lunch_limit
  verb = if score.keeps_lunch(limit, column.forecast.outcomes) { "keeps" } else { "breaks" }
  rule = "at most {limit.minutes} min into lunch on {limit.share}% of days"
  "The {subject} {verb} the lunch limit ({rule}).\n"
}

fn row(label: Str, columns: [Column], cell: fn(Forecast) -> Text) -> List<Text> {
  var cells: List<Text> = ["  {label}"]
  for column in columns { cells.push(cell(column.forecast)) }
  cells
}

// Lays out rows that have a label and then a figure for each column.
fn comparison(heading: Str, columns: [Column], rows: [List<Text>]) -> Text {
  var table: List<List<Text>> = [[heading]]
  var alignments: List<Align> = [:left]
  for column in columns {
    table[0].push(column.title)
    alignments.push(:right)
  }

  table.extend(rows)
  unicode.format_table(table, alignments)
}

// There's no average if the count is 0, as it is when nobody comes.
fn average(total: Int, count: Int) -> Text {
  if count == 0 { "-" } else { (F64(total) / F64(count)).to_fixed(1) }
}

// Rounds down, so that a share that falls short of the lunch limit's never seems to reach it.
fn percent(part: Int, whole: Int) -> Text {
  if whole == 0 { return "-" }
  tenths = part * 1000 / whole
  "{tenths / 10}.{tenths % 10}%"
}

expect average(5, 3) == "1.7" and average(0, 0) == "-"
expect percent(8999, 10_000) == "89.9%" and percent(3, 3) == "100.0%" and percent(0, 0) == "-"
