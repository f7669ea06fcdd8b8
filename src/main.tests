// Tests of the command line itself: its options, and its input and output. The tests in commands/
// cover what the commands do, by subject, and run the program with the helpers here.
import server/scenarios { CommandResult, run_command, start_command }
import ./clock
import ./commands/offices { crowded_draft, fixed_office }

// Runs the scene on a simulated machine that has the program, and the files "office" and "draft".
pub fn with_files(office_text: [u8], draft_text: [u8], scene: fn()) {
  files = [("office", office_text), ("draft", draft_text)]
  scenarios.run(main, autostart: false, files: files, scene)
}

pub fn refusal(message: Str) -> CommandResult {
  CommandResult { exit_code: 2, stderr: "chairside: {message}\n" }
}

// Returns the figures in the first row with this label that follows the heading.
pub fn figures(output: Str, heading: Str, label: Str) -> List<Text> {
  (_, some(table)) = output.cut_text("\n{heading}") else panic("there's no such table")
  (_, some(rest)) = table.cut_text("\n  {label}  ") else panic("there's no such row")
  rest.cut('\n').0.words().map(word => "{word}")
}

// The draft's one visit always runs past closing, by as much as the day's luck has it.
const chancy_office = """
  hours 09:00-13:00
  lunch 11:00-12:00
  lunch-limit 0 100%
  grid 10
  chairs 1
  hygienists 0
  visit surgery
    step cut 250-300-900 dentist
  """

const chancy_draft = "12:50 surgery\n"

// How long the surgery takes on one numbered day.
fn surgery_length(seed: Int, day_number: Int) -> Int {
  clinic = office_file.parse(chancy_office)
  draft = template_file.parse(clinic, chancy_draft)
  luck.draw(clinic, draft, seed, day_number).by_type[0][0].lengths[0]
}

// The average of how long the surgery runs past `minutes` on two days in a row, as a report has it.
fn average_beyond(minutes: Int, seed: Int, first_day: Int) -> Text {
  total = surgery_length(seed, first_day) + surgery_length(seed, first_day + 1) - 2 * minutes
  "{total / 2}.{total % 2 * 5}"
}

test "timeline shows the day that --seed and --day name" (seed: Int, day_number: Days)
    with scenarios {
  with_files(chancy_office, chancy_draft, () => {
    leaves = clock.format(770 + surgery_length(seed, day_number))
    expect run_command("timeline office draft --seed {seed} --day {day_number}").stdout
      == "12:50 surgery: on time, chair 1\n  12:50-{leaves}  cut (dentist)\n"
  })
}

test "replay rehearses the first days of its --seed" (seed: Int) with scenarios {
  with_files(chancy_office, chancy_draft, () => {
    output = run_command("replay office draft --days 2 --seed {seed}").stdout
    expect figures(output, "Expected", "Overtime") == [average_beyond(10, seed, 1)]
    expect figures(output, "If nobody came late", "Overtime") == [average_beyond(10, seed, 1)]
    expect figures(output, "If each step took its usual time", "Overtime") == ["290.0"]
  })
}

test "revise searches the first days of its --seed, and tries the result on the next" (seed: Int)
    with scenarios {
  with_files(chancy_office, chancy_draft, () => {
    // The morning is too short for it, so the visit ends up at 12:00, an hour before closing.
    output = run_command("revise office draft --days 2 --seed {seed}").stdout
    expect figures(output, "Expected", "Overtime")
      == [average_beyond(10, seed, 1), average_beyond(60, seed, 1)]
    expect figures(output, "On days that the search didn't see", "Overtime")
      == [average_beyond(10, seed, 3), average_beyond(60, seed, 3)]
  })
}

test "a command with no options uses seed 1, and day 1 or 1,000 days" with scenarios {
  with_files(chancy_office, chancy_draft, () => {
    (command, defaults) = each(
      ("timeline", "--seed 1 --day 1"),
      ("replay", "--seed 1 --days 1000"),
      ("revise", "--seed 1 --days 1000"),
    )
    plain = run_command("{command} office draft")
    expect plain.exit_code == 0 and plain == run_command("{command} office draft {defaults}")
  })
}

test "revise chooses its template by the days that it reports on" (seed: Int) with scenarios {
  // How far apart two visits have to be depends on how long the first takes on those days.
  office_text = chancy_office.replace("250-300-900", "1-1-110")
  draft_text = "09:00 surgery\n09:00 surgery\n"
  with_files(office_text, draft_text, () => {
    clinic = office_file.parse(office_text)
    draft = template_file.parse(clinic, draft_text)
    days = [luck.draw(clinic, draft, seed, 1), luck.draw(clinic, draft, seed, 2)]
    expect run_command("revise office draft --days 2 --seed {seed} --template-only").stdout
      == template_file.format(clinic, search.revise(clinic, draft, days).plan)
  })
}

test "a missing file and a bad option are refused" with scenarios {
  with_files(fixed_office, crowded_draft, () => {
    expect run_command("timeline office nowhere") == refusal("nowhere: no such file or folder")
    expect run_command("timeline office draft --day 0").exit_code == 2
  })
}

test "a reader that goes away ends the tool with 141" with scenarios {
  with_files(fixed_office, crowded_draft, () => {
    process = start_command("timeline office draft")
    process.close_output()
    expect process.wait_for_exit(1m) == 141
  })
}
