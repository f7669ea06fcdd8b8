// The tables that the manager reads.
import unicode { Align }
import ./clock
import ./day { Cause }
import ./forecast { Forecast, Waiting }
import ./luck { Luck }
import ./office { Office }
import ./score
import ./search { Revision }
import ./template { Booking, Template }

// One template's figures, under a heading such as "Draft".
type Column { title: Text, forecast: Forecast }

fn Column.new(title: Str, clinic: Office, plan: Template, days: [Luck]) -> Column {
  Column { title, forecast: forecast.rehearse(clinic, plan, days) }
}

// Reports on a draft as it stands.
pub fn replay(clinic: Office, draft: Template, days: [Luck]) -> Text {
  columns = [Column("Draft", clinic, draft, days)]
  sections = [
    introduction(draft, days),
    bookings_table(clinic, draft, columns[0].forecast),
    summary_table(clinic, columns),
    causes_table(clinic, columns),
    lunch_verdict(clinic, "draft", columns[0]),
  ]
  sections.join("\n")
}

// Reports on a revision, beside its draft.
pub fn revision(clinic: Office, draft: Template, revised: Revision, days: [Luck]) -> Text {
  columns = [Column("Draft", clinic, draft, days), Column("Revised", clinic, revised.plan, days)]
  sections = [
    introduction(draft, days) + search_summary(revised),
    revised_table(clinic, draft, revised.plan, columns[1].forecast),
    summary_table(clinic, columns),
    causes_table(clinic, columns),
    lunch_verdict(clinic, "draft", columns[0])
      + lunch_verdict(clinic, "revised template", columns[1]),
  ]
  sections.join("\n")
}

fn search_summary(revised: Revision) -> Text {
  kept = revised.kept.with_noun("change", "changes")
  "Kept {kept}, and rejected {revised.rejected_for_lunch} for breaking the lunch limit.\n"
}

fn introduction(plan: Template, days: [Luck]) -> Text {
  visits = plan.bookings.size.with_noun("visit", "visits")
  "Rehearsed {days.size.with_noun("day", "days")} of {visits}. Lengths are averages, in minutes.\n"
}

fn bookings_table(clinic: Office, plan: Template, expected: Forecast) -> Text {
  var rows: List<List<Text>> = [["Time", "Visit", "Wait", "Mostly for"]]
  for visit, booking in plan.bookings {
    rows.push(booking_cells(clinic, booking) + waiting_cells(clinic, expected.by_booking[visit]))
  }

  unicode.format_table(rows, [:left, :left, :right])
}

fn revised_table(clinic: Office, draft: Template, plan: Template, expected: Forecast) -> Text {
  draft_times = plan.times_in(draft)
  var rows: List<List<Text>> = [["Time", "Visit", "Was", "Wait", "Mostly for"]]
  for visit, booking in plan.bookings {
    was = if draft_times[visit] == booking.start { "" } else { clock.format(draft_times[visit]) }
    rows.push(
      booking_cells(clinic, booking) + [was] + waiting_cells(clinic, expected.by_booking[visit])
    )
  }

  unicode.format_table(rows, [:left, :left, :left, :right])
}

fn booking_cells(clinic: Office, booking: Booking) -> List<Text> {
  [clock.format(booking.start), clinic.visit_types[booking.visit_type].name]
}

fn waiting_cells(clinic: Office, waiting: Waiting) -> List<Text> {
  wait = average(waiting.minutes(), waiting.patients)
  if waiting.main_cause() is some(cause) { [wait, cause.describe(clinic)] } else { [wait] }
}

fn summary_table(clinic: Office, columns: [Column]) -> Text {
  limit = clinic.lunch_limit
  comparison("Expected", columns, [
    row("Wait per patient", columns, f => average(f.everyone.minutes(), f.everyone.patients)),
    row("Patients who wait over {forecast.long_wait_minutes} min", columns, f => {
      percent(f.everyone.long_waits, f.everyone.patients)
    }),
    row("Overtime", columns, f => average(f.outcomes.sum(o => o.overtime), f.outcomes.size)),
    row("Days with overtime", columns, f => {
      percent(f.outcomes.count(o => o.overtime > 0), f.outcomes.size)
    }),
    row("Lunch overrun", columns, f => {
      average(f.outcomes.sum(o => o.lunch_overrun), f.outcomes.size)
    }),
    row("Days at most {limit.minutes} min into lunch", columns, f => {
      percent(score.days_within(limit, f.outcomes), f.outcomes.size)
    }),
  ])
}

// Lists the causes that anyone waited for, with the last column's worst first.
fn causes_table(clinic: Office, columns: [Column]) -> Text {
  var causes = List<Cause>()
  for column in columns {
    for cause, _ in column.forecast.everyone.minutes_by_cause { causes.push_unique(cause) }
  }

  if causes.is_empty() { return "Nobody waited.\n" }
  causes.sort_by(cause => -columns[columns.size - 1].forecast.everyone.minutes_for(cause))
  comparison("Waiting per day, by cause", columns, causes.map(cause => {
    row("For {cause.describe(clinic)}", columns, f => {
      average(f.everyone.minutes_for(cause), f.outcomes.size)
    })
  }))
}

fn lunch_verdict(clinic: Office, subject: Str, column: Column) -> Text {
  limit = clinic.lunch_limit
  verb = if score.keeps_lunch(limit, column.forecast.outcomes) { "keeps" } else { "breaks" }
  rule = "at most {limit.minutes} min into lunch on {limit.share}% of days"
  "The {subject} {verb} the lunch limit ({rule}).\n"
}

fn row(label: Str, columns: [Column], cell: fn(Forecast) -> Text) -> List<Text> {
  var cells: List<Text> = ["  {label}"]
  for column in columns { cells.push(cell(column.forecast)) }
  cells
}

// Lays out rows that have a label and then a figure for each column.
fn comparison(heading: Str, columns: [Column], rows: [List<Text>]) -> Text {
  var table: List<List<Text>> = [[heading]]
  var alignments: List<Align> = [:left]
  for column in columns {
    table[0].push(column.title)
    alignments.push(:right)
  }

  table.extend(rows)
  unicode.format_table(table, alignments)
}

// There's no average if the count is 0, as it is when nobody comes.
fn average(total: Int, count: Int) -> Text {
  if count == 0 { "-" } else { (F64(total) / F64(count)).to_fixed(1) }
}

// Rounds down, so that a share that falls short of the lunch limit's never seems to reach it.
fn percent(part: Int, whole: Int) -> Text {
  if whole == 0 { return "-" }
  tenths = part * 1000 / whole
  "{tenths / 10}.{tenths % 10}%"
}

expect average(5, 3) == "1.7" and average(0, 0) == "-"
expect percent(8999, 10_000) == "89.9%" and percent(3, 3) == "100.0%" and percent(0, 0) == "-"
