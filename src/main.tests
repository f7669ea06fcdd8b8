// These tests run the real main on a simulated machine.
import server/scenarios { CommandResult, run_command, start_command, write_file }
import ./clock
import ./samples

// Nothing here is left to chance, so every figure below can be worked out by hand.
const fixed_office = """
  hours 09:00-13:00
  lunch 11:00-12:00
  lunch-limit 5 100%
  grid 10
  chairs 2
  hygienists 1
  walk 1
  set kit count 1 sterilize 15
  visit cleaning
    step scale 20 hygienist kit
    step check 4 both
  visit exam
    late 100% 2
    step look 9 dentist
    step rinse 3 nobody
  visit absent
    missed 100%
    step look 9 dentist
  """

const crowded_draft = "09:00 cleaning\n09:10 exam\n09:10 cleaning\n10:00 absent\n12:50 exam\n"

// Runs the scene on a simulated machine that has the program, and the files "office" and "draft".
fn with_files(office_text: [u8], draft_text: [u8], scene: fn()) {
  files = [("office", office_text), ("draft", draft_text)]
  scenarios.run(main, autostart: false, files: files, scene)
}

fn refusal(message: Str) -> CommandResult {
  CommandResult { exit_code: 2, stderr: "chairside: {message}\n" }
}

test "timeline shows each step and wait" with scenarios {
  with_files(fixed_office, crowded_draft, () => {
    expect run_command("timeline office draft") == CommandResult {
      stdout: """
        09:00 cleaning: on time, chair 1, kit set 1
          09:00-09:20  scale (hygienist 1)
          09:20-09:22  waits for the dentist
          09:22-09:23  waits for the dentist to walk over
          09:23-09:27  check (dentist and hygienist 1)
        09:10 cleaning: on time, chair 1, kit set 1
          09:10-09:12  waits for a sterile kit set
          09:12-09:25  waits for a chair
          09:25-09:35  waits for a sterile kit set
          09:35-09:55  scale (hygienist 1)
          09:55-09:59  check (dentist and hygienist 1)
        09:10 exam: 2 min late, chair 2
          09:12-09:13  waits for the dentist to walk over
          09:13-09:22  look (dentist)
          09:22-09:25  rinse
        10:00 absent: missed
        12:50 exam: 2 min late, chair 1
          12:52-13:01  look (dentist)
          13:01-13:04  rinse

        """,
    }
  })
}

test "replay reports the waits, the overtime and the causes" with scenarios {
  with_files(fixed_office, crowded_draft, () => {
    expect run_command("replay office draft --days 3") == CommandResult {
      stdout: """
        Rehearsed 3 days of 5 visits. Lengths are averages, in minutes.

        Time   Visit     Wait  Mostly for
        09:00  cleaning   3.0  the dentist
        09:10  cleaning  25.0  a chair
        09:10  exam       1.0  the dentist to walk over
        10:00  absent       -
        12:50  exam       0.0

        Expected                          Draft
          Wait per patient                  7.3
          Patients who wait over 15 min   25.0%
          Overtime                          4.0
          Days with overtime             100.0%
          Lunch overrun                     0.0
          Days at most 5 min into lunch  100.0%

        Waiting per day, by cause       Draft
          For a chair                    13.0
          For a sterile kit set          12.0
          For the dentist to walk over    2.0
          For the dentist                 2.0

        If nobody came late               Draft
          Wait per patient                  6.8
          Overtime                          2.0
          Days at most 5 min into lunch  100.0%

        If each step took its usual time   Draft
          Wait per patient                   7.3
          Overtime                           4.0
          Days at most 5 min into lunch   100.0%

        The draft keeps the lunch limit (at most 5 min into lunch on 100% of days).

        """,
    }
  })
}

test "revise prints the new template beside the draft" with scenarios {
  with_files(fixed_office, "09:00 cleaning\n09:30 cleaning\n12:50 exam\n", () => {
    expect run_command("revise office draft --days 3") == CommandResult {
      stdout: """
        Rehearsed 3 days of 3 visits. Lengths are averages, in minutes.
        Kept 2 changes, and rejected 0 for breaking the lunch limit.
        Bookings moved: 2 of 3.

        Time   Visit     Was    Wait  Mostly for
        09:00  cleaning          1.0  the dentist to walk over
        09:40  cleaning  09:30   0.0
        12:40  exam      12:50   0.0

        Expected                          Draft  Revised
          Wait per patient                  2.0      0.3
          Patients who wait over 15 min    0.0%     0.0%
          Overtime                          4.0      0.0
          Days with overtime             100.0%     0.0%
          Lunch overrun                     0.0      0.0
          Days at most 5 min into lunch  100.0%   100.0%

        Waiting per day, by cause       Draft  Revised
          For the dentist to walk over    1.0      1.0
          For a sterile kit set           5.0      0.0

        If nobody came late               Draft  Revised
          Wait per patient                  2.0      0.3
          Overtime                          2.0      0.0
          Days at most 5 min into lunch  100.0%   100.0%

        If each step took its usual time   Draft  Revised
          Wait per patient                   2.0      0.3
          Overtime                           4.0      0.0
          Days at most 5 min into lunch   100.0%   100.0%

        On days that the search didn't see   Draft  Revised
          Wait per patient                     2.0      0.3
          Overtime                             4.0      0.0
          Days at most 5 min into lunch     100.0%   100.0%

        The draft keeps the lunch limit (at most 5 min into lunch on 100% of days).
        The revised template keeps the lunch limit (at most 5 min into lunch on 100% of days).

        """,
    }
  })
}

// Two patients at a time, who both stay late, tell the last to leave apart from a total of them.
const two_chair_office = """
  hours 09:00-13:00
  lunch 11:00-12:00
  lunch-limit 5 100%
  grid 10
  chairs 2
  hygienists 2
  visit cleaning
    step scale 21 hygienist
  """

test "a draft that breaks the lunch limit is told apart from a revision that keeps it"
    with scenarios {
  draft = "10:50 cleaning\n10:50 cleaning\n12:40 cleaning\n12:40 cleaning\n"
  with_files(two_chair_office, draft, () => {
    outcome = run_command("revise office draft --days 2")
    output = outcome.stdout
    expect outcome.exit_code == 0
    expect figures(output, "Expected", "Lunch overrun") == ["11.0", "0.0"]
    expect figures(output, "Expected", "Days with overtime") == ["100.0%", "0.0%"]
    for heading in ["Expected", "If nobody", "If each step", "On days that"] {
      expect figures(output, heading, "Overtime") == ["1.0", "0.0"]
      expect figures(output, heading, "Days at most 5 min into lunch") == ["0.0%", "100.0%"]
    }

    expect output.contains("\nNobody waited.\n")
    expect output.lines().last_items(2) == [
      "The draft breaks the lunch limit (at most 5 min into lunch on 100% of days).",
      "The revised template keeps the lunch limit (at most 5 min into lunch on 100% of days).",
    ]
  })
}

test "a day that ends exactly on the lunch limit is reported as keeping it" with scenarios {
  (limit, share, verb) = each((11, "100.0%", "keeps"), (10, "0.0%", "breaks"))
  office = two_chair_office.replace("lunch-limit 5", "lunch-limit {limit}")
  with_files(office, "10:50 cleaning\n", () => {
    output = run_command("replay office draft --days 2").stdout
    expect figures(output, "Expected", "Days at most {limit} min into lunch") == [share]
    expect output.contains("\nThe draft {verb} the lunch limit")
  })
}

test "timeline names the right hygienist, set and cause when there are several" with scenarios {
  office = two_chair_office.replace("chairs 2", "chairs 4") + """

    set mirror count 3 sterilize 0
    set scaler count 1 sterilize 5
    visit check
      step look 5 hygienist mirror
      step rest 5 nobody
      step advise 30 hygienist
    visit scaling
      step scale 10 hygienist mirror scaler
    """
  with_files(office, "09:00 check\n09:00 check\n09:00 scaling\n09:00 scaling\n", () => {
    expect run_command("timeline office draft") == CommandResult {
      stdout: """
        09:00 check: on time, chair 1, mirror set 1
          09:00-09:05  look (hygienist 1)
          09:05-09:10  rest
          09:10-09:40  advise (hygienist 2)
        09:00 check: on time, chair 2, mirror set 2
          09:00-09:05  look (hygienist 2)
          09:05-09:10  rest
          09:10-09:15  waits for a hygienist
          09:15-09:45  advise (hygienist 1)
        09:00 scaling: on time, chair 3, mirror set 3, scaler set 1
          09:00-09:05  waits for a hygienist
          09:05-09:15  scale (hygienist 1)
        09:00 scaling: on time, chair 3, mirror set 1, scaler set 1
          09:00-09:05  waits for a sterile mirror set
          09:05-09:20  waits for a sterile scaler set
          09:20-09:40  waits for a hygienist
          09:40-09:50  scale (hygienist 2)

        """,
    }
  })
}

// The draft's one visit always runs past closing, by as much as the day's luck has it.
const chancy_office = """
  hours 09:00-13:00
  lunch 11:00-12:00
  lunch-limit 0 100%
  grid 10
  chairs 1
  hygienists 0
  visit surgery
    step cut 250-300-900 dentist
  """

const chancy_draft = "12:50 surgery\n"

// How long the surgery takes on one numbered day.
fn surgery_length(seed: Int, day_number: Int) -> Int {
  clinic = office_file.parse(chancy_office)
  luck.draw(clinic, template.parse(clinic, chancy_draft), seed, day_number).by_type[0][0].lengths[0]
}

// The average of how long the surgery runs past `minutes` on two days in a row, as a report has it.
fn average_beyond(minutes: Int, seed: Int, first_day: Int) -> Text {
  total = surgery_length(seed, first_day) + surgery_length(seed, first_day + 1) - 2 * minutes
  "{total / 2}.{total % 2 * 5}"
}

// Returns the figures in the first row with this label that follows the heading.
fn figures(output: Str, heading: Str, label: Str) -> List<Text> {
  (_, some(table)) = output.cut_text("\n{heading}") else panic("there's no such table")
  (_, some(rest)) = table.cut_text("\n  {label}  ") else panic("there's no such row")
  rest.cut('\n').0.words().map(word => "{word}")
}

test "timeline shows the day that --seed and --day name" (seed: Int, day_number: Days)
    with scenarios {
  with_files(chancy_office, chancy_draft, () => {
    leaves = clock.format(770 + surgery_length(seed, day_number))
    expect run_command("timeline office draft --seed {seed} --day {day_number}").stdout
      == "12:50 surgery: on time, chair 1\n  12:50-{leaves}  cut (dentist)\n"
  })
}

test "replay rehearses the first days of its --seed" (seed: Int) with scenarios {
  with_files(chancy_office, chancy_draft, () => {
    output = run_command("replay office draft --days 2 --seed {seed}").stdout
    expect figures(output, "Expected", "Overtime") == [average_beyond(10, seed, 1)]
    expect figures(output, "If nobody came late", "Overtime") == [average_beyond(10, seed, 1)]
    expect figures(output, "If each step took its usual time", "Overtime") == ["290.0"]
  })
}

test "revise searches the first days of its --seed, and tries the result on the next" (seed: Int)
    with scenarios {
  with_files(chancy_office, chancy_draft, () => {
    // The morning is too short for it, so the visit ends up at 12:00, an hour before closing.
    output = run_command("revise office draft --days 2 --seed {seed}").stdout
    expect figures(output, "Expected", "Overtime")
      == [average_beyond(10, seed, 1), average_beyond(60, seed, 1)]
    expect figures(output, "On days that the search didn't see", "Overtime")
      == [average_beyond(10, seed, 3), average_beyond(60, seed, 3)]
  })
}

test "a command with no options uses seed 1, and day 1 or 1,000 days" with scenarios {
  with_files(chancy_office, chancy_draft, () => {
    (command, defaults) = each(
      ("timeline", "--seed 1 --day 1"),
      ("replay", "--seed 1 --days 1000"),
      ("revise", "--seed 1 --days 1000"),
    )
    plain = run_command("{command} office draft")
    expect plain.exit_code == 0 and plain == run_command("{command} office draft {defaults}")
  })
}

test "revise chooses its template by the days that it reports on" (seed: Int) with scenarios {
  // How far apart two visits have to be depends on how long the first takes on those days.
  office_text = chancy_office.replace("250-300-900", "1-1-110")
  draft_text = "09:00 surgery\n09:00 surgery\n"
  with_files(office_text, draft_text, () => {
    clinic = office_file.parse(office_text)
    draft = template.parse(clinic, draft_text)
    days = [luck.draw(clinic, draft, seed, 1), luck.draw(clinic, draft, seed, 2)]
    expect run_command("revise office draft --days 2 --seed {seed} --template-only").stdout
      == search.revise(clinic, draft, days).plan.file_text(clinic)
  })
}

test "a revised template can be saved and used as the next draft" with scenarios {
  with_files(fixed_office, crowded_draft, () => {
    revised = run_command("revise office draft --days 3 --template-only")
    expect revised.exit_code == 0 and revised.stdout != crowded_draft
    expect revised.stdout.lines().map(line => line[6..]).sorted()
      == ["absent", "cleaning", "cleaning", "exam", "exam"]

    write_file("revised", revised.stdout)
    expect run_command("revise office revised --days 3 --template-only") == revised
  })
}

test "a comment in a draft with CR line ends doesn't swallow the bookings after it" with scenarios {
  with_files(fixed_office, "09:00 exam  # a regular\r09:30 exam\r10:00 exam\r", () => {
    expect run_command("revise office draft --days 1 --template-only")
      == CommandResult { stdout: "09:00 exam\n09:30 exam\n10:00 exam\n" }
  })
}

test "a lunch limit that isn't reached leaves the draft as it was, and exits with 1"
    with scenarios {
  with_files(samples.stuck_office, samples.stuck_draft, () => {
    expect run_command("revise office draft --days 3 --template-only") == CommandResult {
      exit_code: 1,
      stdout: samples.stuck_draft,
      stderr: "chairside: no changes were found that meet the lunch limit, so the draft is unchanged\n",
    }

    reported = run_command("revise office draft --days 3")
    expect reported.exit_code == 1
    expect reported.stdout.contains(
      "\nKept 0 changes, and rejected 1 for breaking the lunch limit.\nBookings moved: 0 of 3.\n"
    )
    expect reported.stdout.contains("\nThe revised template breaks the lunch limit")
  })
}

test "bad input is refused, with its file and line" with scenarios {
  with_files(fixed_office, "09:00 exam\n09:05 exam\n", () => {
    expect run_command("timeline office draft")
      == refusal("draft:2: 09:05 isn't on the 10-minute grid")
  })
}

test "a mistake that's on no one line is refused with just its file" with scenarios {
  with_files("", crowded_draft, () => {
    expect run_command("timeline office draft") == refusal(`office: there's no "hours" line`)
  })
}

test "a missing file and a bad option are refused" with scenarios {
  with_files(fixed_office, crowded_draft, () => {
    expect run_command("timeline office nowhere") == refusal("nowhere: no such file or folder")
    expect run_command("timeline office draft --day 0").exit_code == 2
  })
}

test "a damaged office is refused or replayed, and never crashes" (position: u16, new_byte: u8?)
    with scenarios {
  var damaged = copy fixed_office.bytes
  index = Int(position) % damaged.size
  if new_byte is some(byte) { damaged[index] = byte } else { damaged.truncate(index) }
  with_files(damaged, crowded_draft, () => {
    outcome = run_command("{each("timeline", "replay --days 2")} office draft")
    expect outcome.exit_code == if outcome.stdout.is_empty() { 2 } else { 0 }
  })
}

test "a reader that goes away ends the tool with 141" with scenarios {
  with_files(fixed_office, crowded_draft, () => {
    process = start_command("timeline office draft")
    process.close_output()
    expect process.wait_for_exit(1m) == 141
  })
}

// The file of an office that books on the half hour, and may never run into lunch. `rest` has its
// visits, and any other lines.
fn half_hour_office(rest: Str, chairs: Int = 2, hygienists: Int = 1) -> Text {
  """
    hours 09:00-15:00
    lunch 12:00-13:00
    lunch-limit 0 100%
    grid 30
    chairs {chairs}
    hygienists {hygienists}
    {rest}

    """
}

const exams_and_crowns = half_hour_office("""
  overtime-weight 1
  visit exam
    step look 30 dentist
  visit crown
    step fit 60 dentist
  """)

// Each exam keeps the only chair for most of two slots.
const long_exams = half_hour_office("visit exam\nstep look 50 dentist", chairs: 1, hygienists: 0)

test "revise names each patient, and gives their own draft time" with scenarios {
  draft = """
    09:00 exam for Sato fixed
    09:00 exam for Ito window 08:45-09:40
    13:00 crown
    """
  with_files(exams_and_crowns, draft, () => {
    expect run_command("revise office draft --days 10") == CommandResult {
      stdout: """
        Rehearsed 10 days of 3 visits. Lengths are averages, in minutes.
        Kept 1 change, and rejected 0 for breaking the lunch limit.
        Bookings moved: 1 of 3.

        Time   Visit  Patient  Was    Wait  Mostly for
        09:00  exam   Sato             0.0
        09:30  exam   Ito      09:00   0.0
        13:00  crown                   0.0

        Expected                          Draft  Revised
          Wait per patient                 10.0      0.0
          Patients who wait over 15 min   33.3%     0.0%
          Overtime                          0.0      0.0
          Days with overtime               0.0%     0.0%
          Lunch overrun                     0.0      0.0
          Days at most 0 min into lunch  100.0%   100.0%

        Waiting per day, by cause  Draft  Revised
          For the dentist           30.0      0.0

        If nobody came late               Draft  Revised
          Wait per patient                 10.0      0.0
          Overtime                          0.0      0.0
          Days at most 0 min into lunch  100.0%   100.0%

        If each step took its usual time   Draft  Revised
          Wait per patient                  10.0      0.0
          Overtime                           0.0      0.0
          Days at most 0 min into lunch   100.0%   100.0%

        On days that the search didn't see   Draft  Revised
          Wait per patient                    10.0      0.0
          Overtime                             0.0      0.0
          Days at most 0 min into lunch     100.0%   100.0%

        The draft keeps the lunch limit (at most 0 min into lunch on 100% of days).
        The revised template keeps the lunch limit (at most 0 min into lunch on 100% of days).

        """,
    }
  })
}

test "a saved template keeps each name, fixed and range" with scenarios {
  draft = """
    9:00 crown for 佐藤 fixed
    9:00  exam for 伊藤 window 10:20-10:40  9:00-9:00 # by phone
    """
  with_files(exams_and_crowns, draft, () => {
    expect run_command("revise office draft --days 10 --template-only") == CommandResult {
      stdout: """
        09:00 crown for 佐藤 fixed
        10:30 exam for 伊藤 window 10:20-10:40 09:00-09:00

        """,
    }
  })
}

test "a patient stays put if their only other slot would break the lunch limit" with scenarios {
  draft = """
    09:00 crown for Ito window 09:00-09:00 11:30-12:30
    09:00 crown for Sato fixed
    """
  with_files(exams_and_crowns, draft, () => {
    expect run_command("revise office draft --days 10 --template-only") == CommandResult {
      stdout: """
        09:00 crown for Ito window 09:00-09:00 11:30-12:30
        09:00 crown for Sato fixed

        """,
    }
  })
}

test "timeline names each patient, in the order that they're served" with scenarios {
  draft = """
    09:00 crown for Abe
    09:00 exam for ito window 09:00-10:00
    09:00 exam for Sato fixed
    09:00 exam
    """
  with_files(exams_and_crowns, draft, () => {
    expect run_command("timeline office draft") == CommandResult {
      stdout: """
        09:00 exam: on time, chair 1
          09:00-09:30  look (dentist)
        09:00 exam for Sato: on time, chair 2
          09:00-09:30  waits for the dentist
          09:30-10:00  look (dentist)
        09:00 exam for ito: on time, chair 1
          09:00-09:30  waits for a chair
          09:30-10:00  waits for the dentist
          10:00-10:30  look (dentist)
        09:00 crown for Abe: on time, chair 2
          09:00-10:00  waits for a chair
          10:00-10:30  waits for the dentist
          10:30-11:30  fit (dentist)

        """,
    }
  })
}

test "replay has a column of patients if any booking is named" with scenarios {
  with_files(exams_and_crowns, "09:00 exam for 伊藤\n09:00 exam\n", () => {
    expect run_command("replay office draft --days 1").stdout.lines()[2..5] == [
      "Time   Visit  Patient  Wait  Mostly for",
      "09:00  exam             0.0",
      "09:00  exam   伊藤     30.0  the dentist",
    ]
  })
}

test "a booking outside its own window is refused, with its file and line" with scenarios {
  draft = "09:00 exam for Sato\n10:00 exam for Ito window 09:00-09:59 10:01-11:00\n"
  with_files(exams_and_crowns, draft, () => {
    expect run_command("replay office draft") == refusal("draft:2: 10:00 is outside Ito's window")
  })
}

test "one patient is moved a long way, and not three a short way" with scenarios {
  draft = """
    09:00 exam for Abe fixed
    09:00 exam for Ito window 09:00-10:30
    09:30 exam for Kato window 09:00-10:30
    10:00 exam for Mori window 09:00-10:30
    """
  with_files(exams_and_crowns, draft, () => {
    expect run_command("revise office draft --days 10 --template-only") == CommandResult {
      stdout: """
        09:00 exam for Abe fixed
        09:30 exam for Kato window 09:00-10:30
        10:00 exam for Mori window 09:00-10:30
        10:30 exam for Ito window 09:00-10:30

        """,
    }
  })
}

test "the one move that's allowed goes where it helps most" with scenarios {
  draft = """
    09:00 exam for Abe fixed
    09:00 exam for Ito window 09:00-09:30
    13:00 crown for Kato fixed
    13:00 crown for Mori window 13:00-14:00
    """
  with_files(exams_and_crowns, draft, () => {
    expect run_command("revise office draft --days 10 --template-only --max-moves 1")
      == CommandResult {
        stdout: """
          09:00 exam for Abe fixed
          09:00 exam for Ito window 09:00-09:30
          13:00 crown for Kato fixed
          14:00 crown for Mori window 13:00-14:00

          """,
      }
  })
}

test "too few moves to mend lunch leave the draft as it was, with exit code 1" with scenarios {
  draft = """
    11:30 crown for Sato
    11:30 crown
    """
  with_files(exams_and_crowns, draft, () => {
    expect run_command("revise office draft --days 10 --template-only --max-moves 1")
      == CommandResult {
        exit_code: 1,
        stdout: """
          11:30 crown
          11:30 crown for Sato

          """,
        stderr: "chairside: no changes were found that meet the lunch limit, so the draft is unchanged\n",
      }
  })
}

test "--max-moves takes any whole number from 0, and limits unnamed bookings too" with scenarios {
  with_files(exams_and_crowns, "09:00 exam\n09:00 exam\n09:00 exam\n", () => {
    for (limit, moved) in [(0, 0), (1, 1), (2, 2), (Int.max_value(), 2)] {
      outcome = run_command("revise office draft --days 1 --max-moves {limit}")
      expect outcome.exit_code == 0 and outcome.stdout.lines()[2] == "Bookings moved: {moved} of 3."
    }

    for limit in ["-1", "1.5", "few", ""] {
      expect run_command("revise office draft --max-moves {limit}").exit_code == 2
    }
  })
}

// Each exam takes 20 minutes and a basic set. `terms` is the rest of that set's line.
fn exams_with_sets(terms: Str) -> Text {
  half_hour_office("set basic {terms}\nvisit exam\nstep look 20 dentist basic")
}

test "a round brings back every used set, in time to seat a patient that minute" with scenarios {
  office = exams_with_sets("count 2 sterilize 10 restock 60")
  draft = "09:00 exam\n09:00 exam\n09:30 exam for Ito\n10:00 exam\n"
  with_files(office, draft, () => {
    expect run_command("timeline office draft") == CommandResult {
      stdout: """
        09:00 exam: on time, chair 1, basic set 1
          09:00-09:20  look (dentist)
        09:00 exam: on time, chair 2, basic set 2
          09:00-09:20  waits for the dentist
          09:20-09:40  look (dentist)
        09:30 exam for Ito: on time, chair 1, basic set 1
          09:30-10:00  waits for a sterile basic set
          10:00-10:20  look (dentist)
        10:00 exam: on time, chair 2, basic set 2
          10:00-10:20  waits for the dentist
          10:20-10:40  look (dentist)

        """,
    }
  })
}

test "rounds are counted from opening, and go on through lunch and after closing" with scenarios {
  office = exams_with_sets("count 1 sterilize 10 restock 45").replace("09:00", "09:10")
  draft = "11:40 exam\n11:40 exam\n13:00 exam\n13:30 exam\n14:30 exam\n14:30 exam\n"
  with_files(office, draft, () => {
    expect run_command("timeline office draft") == CommandResult {
      stdout: """
        11:40 exam: on time, chair 1, basic set 1
          11:40-12:00  look (dentist)
        11:40 exam: on time, chair 1, basic set 1
          11:40-12:10  waits for a sterile basic set
          12:10-12:30  look (dentist)
        13:00 exam: on time, chair 1, basic set 1
          13:00-13:20  look (dentist)
        13:30 exam: on time, chair 1, basic set 1
          13:30-13:40  waits for a sterile basic set
          13:40-14:00  look (dentist)
        14:30 exam: on time, chair 1, basic set 1
          14:30-14:50  look (dentist)
        14:30 exam: on time, chair 1, basic set 1
          14:30-15:10  waits for a sterile basic set
          15:10-15:30  look (dentist)

        """,
    }
  })
}

test "a set whose step ends on the minute of a round misses it" with scenarios {
  office = exams_with_sets("count 1 sterilize 10 restock 30").replace("look 20", "look 30")
  draft = "09:00 exam\n09:30 exam\n"
  with_files(office, draft, () => {
    expect run_command("timeline office draft") == CommandResult {
      stdout: """
        09:00 exam: on time, chair 1, basic set 1
          09:00-09:30  look (dentist)
        09:30 exam: on time, chair 1, basic set 1
          09:30-10:00  waits for a sterile basic set
          10:00-10:30  look (dentist)

        """,
    }
  })
}

test "a kind of set with no rounds is back as soon as it's sterile" with scenarios {
  office = exams_with_sets("count 1 sterilize 10 restock 60") + """
    set handpiece count 1 sterilize 25
    visit filling
      step numb 10 dentist basic
      step drill 30 dentist basic handpiece
      step rest 25 nobody
    visit adjust
      step grind 10 dentist handpiece
    """
  draft = "09:00 filling\n09:30 exam\n09:30 adjust\n"
  with_files(office, draft, () => {
    expect run_command("timeline office draft") == CommandResult {
      stdout: """
        09:00 filling: on time, chair 1, basic set 1, handpiece set 1
          09:00-09:10  numb (dentist)
          09:10-09:40  drill (dentist)
          09:40-10:05  rest
        09:30 exam: on time, chair 2, basic set 1
          09:30-10:00  waits for a sterile basic set
          10:00-10:20  look (dentist)
        09:30 adjust: on time, chair 1, handpiece set 1
          09:30-10:00  waits for a sterile handpiece set
          10:00-10:05  waits for a chair
          10:05-10:20  waits for the dentist
          10:20-10:30  grind (dentist)

        """,
    }
  })
}

test "replay counts the wait for a round as a wait for a sterile set" with scenarios {
  office = exams_with_sets("count 1 sterilize 10 restock 60")
  draft = "09:00 exam\n09:30 exam\n"
  with_files(office, draft, () => {
    expect run_command("replay office draft --days 10") == CommandResult {
      stdout: """
        Rehearsed 10 days of 2 visits. Lengths are averages, in minutes.

        Time   Visit  Wait  Mostly for
        09:00  exam    0.0
        09:30  exam   30.0  a sterile basic set

        Expected                          Draft
          Wait per patient                 15.0
          Patients who wait over 15 min   50.0%
          Overtime                          0.0
          Days with overtime               0.0%
          Lunch overrun                     0.0
          Days at most 0 min into lunch  100.0%

        Waiting per day, by cause  Draft
          For a sterile basic set   30.0

        If nobody came late               Draft
          Wait per patient                 15.0
          Overtime                          0.0
          Days at most 0 min into lunch  100.0%

        If each step took its usual time   Draft
          Wait per patient                  15.0
          Overtime                           0.0
          Days at most 0 min into lunch   100.0%

        The draft keeps the lunch limit (at most 0 min into lunch on 100% of days).

        """,
    }
  })
}

test "revise moves a patient to the round that brings their set" with scenarios {
  office = exams_with_sets("count 1 sterilize 10 restock 60")
  draft = "09:00 exam for Sato fixed\n09:30 exam for Ito window 09:00-10:00\n"
  with_files(office, draft, () => {
    expect run_command("revise office draft --days 10 --template-only") == CommandResult {
      stdout: """
        09:00 exam for Sato fixed
        10:00 exam for Ito window 09:00-10:00

        """,
    }
  })
}

test "restock with 0 or no minutes is refused, with its file and line" with scenarios {
  (minutes, problem) = each(("0", `found "0"`), ("", "the line ends"))
  with_files(exams_with_sets("count 1 sterilize 10 restock {minutes}"), "09:00 exam\n", () => {
    expect run_command("replay office draft")
      == refusal("office:7: expected a whole number from 1 to 1440, but {problem}")
  })
}

test "a # that's joined to a patient's name is refused, with its file and line" with scenarios {
  with_files(long_exams, "09:00 exam for Ito fixed\n09:00 exam for Sato#2 fixed\n", () => {
    expect run_command("revise office draft --days 10 --template-only")
      == refusal(`draft:2: "Sato#2" has a # in it, but a comment needs a space before it`)
  })
}

test "a full-width # that's joined to a set's name is refused too" with scenarios {
  sets = "set basic count 1 sterilize 10\nset scaler count 1 sterilize 10\n"
  office = long_exams.replace("visit", sets + "visit").replace("dentist", "dentist basic＃2 scaler")
  with_files(office, "09:00 exam\n", () => {
    expect run_command("replay office draft --days 10")
      == refusal(`office:10: "basic＃2" has a # in it, but a comment needs a space before it`)
  })
}

test "a saved template spells each patient as the draft did" with scenarios {
  office = long_exams.replace("look 50", "N₂O ５０")
  draft = """
    #book#2
    ０９：００　exam for \u{fa19}田 ｆｉｘｅｄ　＃電話#2
    10:00 exam for ｻﾄｳ② #2 fixed
    """
  with_files(office, draft, () => {
    expect run_command("revise office draft --days 10 --template-only")
      == CommandResult { stdout: "09:00 exam for \u{fa19}田 fixed\n10:00 exam for ｻﾄｳ②\n" }
  })
}

test "two spellings of one name are still one patient" with scenarios {
  with_files(long_exams, "09:00 exam for サトウ\n10:00 exam for ｻﾄｳ\n", () => {
    expect run_command("replay office draft --days 10")
      == refusal(`draft:2: "サトウ" is booked twice`)
  })
}

test "a length with a superscript digit is refused, with its file and line" with scenarios {
  with_files(long_exams.replace("look 50", "look 5²"), "09:00 exam\n", () => {
    wanted = "minutes from 1 to 1440, such as 10, or shortest-usual-longest, such as 5-10-20"
    expect run_command("timeline office draft")
      == refusal("office:8: expected {wanted}, but found \"5²\"")
  })
}

// The kinds of character that have another form in NFKC.
table Variant        | first: u32 | count: u32 {
  variant_kanji      | 0xf900     | 366
  radical            | 0x2f00     | 214
  half_width_kana    | 0xff66     | 58
  full_width_letter  | 0xff21     | 26
  circled_number     | 0x2460     | 20
  subscript_digit    | 0x2080     | 10
  ligature           | 0xfb00     | 7
  combining_accent   | 0x300      | 5
  spacing_accent     | 0xb4       | 1
  spacing_voice_mark | 0x309b     | 2
}

test "every command prints a patient's name just as it was typed" (letters: List<(Variant, u16)>)
    with scenarios {
  var name = "Abe"
  for (kind, offset) in letters {
    name.push_char(Char.of(kind.first + offset % kind.count) else panic("it's a character"))
  }

  with_files(long_exams, "09:00 exam for {name}\n", () => {
    for command in [
      "timeline",
      "replay --days 1",
      "revise --days 1",
      "revise --days 1 --template-only",
    ] {
      output = run_command("{command} office draft").stdout
      expect output.replace(":", " ").words().has(name)
    }
  })
}

test "any digit in either file may be full-width, but not superscript or subscript" {
  office_text = """
    hours 09:00-15:00
    lunch 12:00-13:00
    lunch-limit 5 87%
    grid 30
    chairs 2
    hygienists 1
    walk 1
    turnover 4
    overtime-weight 3
    set kit count 2 sterilize 10 restock 60
    visit exam
      missed 8%
      late 25% 1-5-15
      step look 50 dentist
      step rinse 2-3-6 nobody
    """
  draft_text = "09:00 exam\n10:30 exam for Ito window 09:47-10:58 13:26-14:00"
  clinic = office_file.parse(office_text)
  draft = template.parse(clinic, draft_text)

  for (_, text) in with_each_digit_from("０１２３４５６７８９", office_text) {
    expect office_file.parse(text) == clinic
  }

  for (_, text) in with_each_digit_from("０１２３４５６７８９", draft_text) {
    expect template.parse(clinic, text) == draft
  }

  digits = each("⁰¹²³⁴⁵⁶⁷⁸⁹", "₀₁₂₃₄₅₆₇₈₉")
  for (number, text) in with_each_digit_from(digits, office_text) {
    expect refused_line(() => office_file.parse(text)) == number
  }

  for (number, text) in with_each_digit_from(digits, draft_text) {
    expect refused_line(() => template.parse(clinic, text)) == number
  }
}

// Returns each way to write one of the text's digits in another form, with that line's number.
fn with_each_digit_from(digits: Str, text: Str) -> List<(Int, Text)> {
  var texts = List<(Int, Text)>()
  for at, byte in text.bytes {
    digit = byte.to_digit(10) else continue
    line = text[..at].count("\n") + 1
    texts.push((line, "{text[..at]}{digits.char_list()[digit]}{text[at + 1..]}"))
  }

  texts
}

fn refused_line<T>(parse: fn() -> T fails Mistake) -> Int? {
  _ = parse() catch mistake { return mistake.line }
  none
}

test "a lunch limit that one call meets is met, though rarer days run over by more" with scenarios {
  office = """
    hours 09:00-18:00
    lunch 12:00-13:00
    lunch-limit 0 80%
    grid 10
    chairs 4
    hygienists 3
    visit exam
      step look 32 dentist
    visit cleaning
      late 5% 30-45-60
      step scale 30 hygienist
    """
  cleanings = "11:30 cleaning for Abe\n11:30 cleaning for Kato\n11:30 cleaning for Mori\n"
  with_files(office, "11:30 exam for Ito window 11:20-11:30\n" + cleanings, () => {
    ito = "11:20 exam for Ito window 11:20-11:30\n"
    expect run_command("revise office draft --template-only --max-moves 1 --seed 3")
      == CommandResult { stdout: ito + cleanings }

    with_two = run_command("revise office draft --template-only --max-moves 2")
    expect with_two.exit_code == 0 and with_two.stdout.contains(ito)
  })
}

test "the only move goes to a rare delay that costs more than a daily one" with scenarios {
  visits = """
    visit exam
      step look 31 dentist
    visit crown
      late 2% 60
      step fit 60 dentist
    """
  office = half_hour_office(visits, hygienists: 0)
  exams = "09:00 exam for Abe fixed\n09:30 exam for Ito\n"
  with_files(office, exams + "14:00 crown for Kato window 13:00-14:00\n", () => {
    expect run_command("revise office draft --template-only --max-moves 1 --seed 13")
      == CommandResult { stdout: exams + "13:00 crown for Kato window 13:00-14:00\n" }
  })
}

test "a patient isn't phoned for a move that gains nothing" with scenarios {
  draft = """
    09:30 exam for Abe window 09:00-09:30
    11:00 exam for Ito window 10:30-11:00 13:00-13:00
    11:30 exam for Kato window 11:00-11:30
    """
  with_files(long_exams, draft, () => {
    expect run_command("revise office draft --days 10 --template-only") == CommandResult {
      stdout: """
        09:30 exam for Abe window 09:00-09:30
        11:00 exam for Kato window 11:00-11:30
        13:00 exam for Ito window 10:30-11:00 13:00-13:00

        """,
    }
  })
}
