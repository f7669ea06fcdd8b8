// The reports that `replay` and `revise` print.
import server/scenarios { CommandResult, run_command }
import ../main { figures, with_files }
import ./offices { crowded_draft, exams_and_crowns, fixed_office, long_exams, two_chair_office }

test "replay reports the waits, the overtime and the causes" with scenarios {
  with_files(fixed_office, crowded_draft, () => {
    expect run_command("replay office draft --days 3") == CommandResult {
      stdout: """
        Rehearsed 3 days of 5 visits. Lengths are averages, in minutes.

        Time   Visit     Wait  Mostly for
        09:00  cleaning   3.0  the dentist
        09:10  cleaning  25.0  a chair
        09:10  exam       1.0  the dentist to walk over
        10:00  absent       -
        12:50  exam       0.0

        Expected                          Draft
          Wait per patient                  7.3
          Patients who wait over 15 min   25.0%
          Overtime                          4.0
          Days with overtime             100.0%
          Lunch overrun                     0.0
          Days at most 5 min into lunch  100.0%

        Waiting per day, by cause       Draft
          For a chair                    13.0
          For a sterile kit set          12.0
          For the dentist to walk over    2.0
          For the dentist                 2.0

        If nobody came late               Draft
          Wait per patient                  6.8
          Overtime                          2.0
          Days at most 5 min into lunch  100.0%

        If each step took its usual time   Draft
          Wait per patient                   7.3
          Overtime                           4.0
          Days at most 5 min into lunch   100.0%

        The draft keeps the lunch limit (at most 5 min into lunch on 100% of days).

        """,
    }
  })
}

test "replay reports a draft that breaks the lunch limit, and still exits with 0" with scenarios {
  office = long_exams + "visit recall\nmissed 100%\nstep look 5 dentist\n"
  with_files(office, "10:00 recall\n11:30 exam\n11:30 exam\n", () => {
    expect run_command("replay office draft --days 10") == CommandResult {
      stdout: """
        Rehearsed 10 days of 3 visits. Lengths are averages, in minutes.

        Time   Visit   Wait  Mostly for
        10:00  recall     -
        11:30  exam     0.0
        11:30  exam    50.0  a chair

        Expected                         Draft
          Wait per patient                25.0
          Patients who wait over 15 min  50.0%
          Overtime                         0.0
          Days with overtime              0.0%
          Lunch overrun                   70.0
          Days at most 0 min into lunch   0.0%

        Waiting per day, by cause  Draft
          For a chair               50.0

        If nobody came late              Draft
          Wait per patient                25.0
          Overtime                         0.0
          Days at most 0 min into lunch   0.0%

        If each step took its usual time  Draft
          Wait per patient                 25.0
          Overtime                          0.0
          Days at most 0 min into lunch    0.0%

        The draft breaks the lunch limit (at most 0 min into lunch on 100% of days).

        """,
    }
  })
}

test "replay has a column of patients if any booking is named" with scenarios {
  with_files(exams_and_crowns, "09:00 exam for 伊藤\n09:00 exam\n", () => {
    expect run_command("replay office draft --days 1").stdout.lines()[2..5] == [
      "Time   Visit  Patient  Wait  Mostly for",
      "09:00  exam             0.0",
      "09:00  exam   伊藤     30.0  the dentist",
    ]
  })
}

test "a day that ends exactly on the lunch limit is reported as keeping it" with scenarios {
  (limit, share, verb) = each((11, "100.0%", "keeps"), (10, "0.0%", "breaks"))
  office = two_chair_office.replace("lunch-limit 5", "lunch-limit {limit}")
  with_files(office, "10:50 cleaning\n", () => {
    output = run_command("replay office draft --days 2").stdout
    expect figures(output, "Expected", "Days at most {limit} min into lunch") == [share]
    expect output.contains("\nThe draft {verb} the lunch limit")
  })
}

test "revise prints the new template beside the draft" with scenarios {
  with_files(fixed_office, "09:00 cleaning\n09:30 cleaning\n12:50 exam\n", () => {
    expect run_command("revise office draft --days 3") == CommandResult {
      stdout: """
        Rehearsed 3 days of 3 visits. Lengths are averages, in minutes.
        Kept 2 changes, and rejected 0 for breaking the lunch limit.
        Bookings moved: 2 of 3.

        Time   Visit     Was    Wait  Mostly for
        09:00  cleaning          1.0  the dentist to walk over
        09:40  cleaning  09:30   0.0
        12:40  exam      12:50   0.0

        Expected                          Draft  Revised
          Wait per patient                  2.0      0.3
          Patients who wait over 15 min    0.0%     0.0%
          Overtime                          4.0      0.0
          Days with overtime             100.0%     0.0%
          Lunch overrun                     0.0      0.0
          Days at most 5 min into lunch  100.0%   100.0%

        Waiting per day, by cause       Draft  Revised
          For the dentist to walk over    1.0      1.0
          For a sterile kit set           5.0      0.0

        If nobody came late               Draft  Revised
          Wait per patient                  2.0      0.3
          Overtime                          2.0      0.0
          Days at most 5 min into lunch  100.0%   100.0%

        If each step took its usual time   Draft  Revised
          Wait per patient                   2.0      0.3
          Overtime                           4.0      0.0
          Days at most 5 min into lunch   100.0%   100.0%

        On days that the search didn't see   Draft  Revised
          Wait per patient                     2.0      0.3
          Overtime                             4.0      0.0
          Days at most 5 min into lunch     100.0%   100.0%

        The draft keeps the lunch limit (at most 5 min into lunch on 100% of days).
        The revised template keeps the lunch limit (at most 5 min into lunch on 100% of days).

        """,
    }
  })
}

test "revise names each patient, and gives their own draft time" with scenarios {
  draft = """
    09:00 exam for Sato fixed
    09:00 exam for Ito window 08:45-09:40
    13:00 crown
    """
  with_files(exams_and_crowns, draft, () => {
    expect run_command("revise office draft --days 10") == CommandResult {
      stdout: """
        Rehearsed 10 days of 3 visits. Lengths are averages, in minutes.
        Kept 1 change, and rejected 0 for breaking the lunch limit.
        Bookings moved: 1 of 3.

        Time   Visit  Patient  Was    Wait  Mostly for
        09:00  exam   Sato             0.0
        09:30  exam   Ito      09:00   0.0
        13:00  crown                   0.0

        Expected                          Draft  Revised
          Wait per patient                 10.0      0.0
          Patients who wait over 15 min   33.3%     0.0%
          Overtime                          0.0      0.0
          Days with overtime               0.0%     0.0%
          Lunch overrun                     0.0      0.0
          Days at most 0 min into lunch  100.0%   100.0%

        Waiting per day, by cause  Draft  Revised
          For the dentist           30.0      0.0

        If nobody came late               Draft  Revised
          Wait per patient                 10.0      0.0
          Overtime                          0.0      0.0
          Days at most 0 min into lunch  100.0%   100.0%

        If each step took its usual time   Draft  Revised
          Wait per patient                  10.0      0.0
          Overtime                           0.0      0.0
          Days at most 0 min into lunch   100.0%   100.0%

        On days that the search didn't see   Draft  Revised
          Wait per patient                    10.0      0.0
          Overtime                             0.0      0.0
          Days at most 0 min into lunch     100.0%   100.0%

        The draft keeps the lunch limit (at most 0 min into lunch on 100% of days).
        The revised template keeps the lunch limit (at most 0 min into lunch on 100% of days).

        """,
    }
  })
}

test "a draft that breaks the lunch limit is told apart from a revision that keeps it"
    with scenarios {
  draft = "10:50 cleaning\n10:50 cleaning\n12:40 cleaning\n12:40 cleaning\n"
  with_files(two_chair_office, draft, () => {
    outcome = run_command("revise office draft --days 2")
    output = outcome.stdout
    expect outcome.exit_code == 0
    expect figures(output, "Expected", "Lunch overrun") == ["11.0", "0.0"]
    expect figures(output, "Expected", "Days with overtime") == ["100.0%", "0.0%"]
    for heading in ["Expected", "If nobody", "If each step", "On days that"] {
      expect figures(output, heading, "Overtime") == ["1.0", "0.0"]
      expect figures(output, heading, "Days at most 5 min into lunch") == ["0.0%", "100.0%"]
    }

    expect output.contains("\nNobody waited.\n")
    expect output.lines().last_items(2) == [
      "The draft breaks the lunch limit (at most 5 min into lunch on 100% of days).",
      "The revised template keeps the lunch limit (at most 5 min into lunch on 100% of days).",
    ]
  })
}

test "a swap is reported as one change and two moves" with scenarios {
  office = """
    hours 09:00-13:00
    lunch 09:55-12:00
    lunch-limit 10 100%
    grid 60
    chairs 1
    hygienists 0
    visit crown
      step fit 60 dentist
    visit exam
      step look 50 dentist
    """
  with_files(office, "09:00 crown\n12:00 exam\n", () => {
    expect run_command("revise office draft --days 10") == CommandResult {
      stdout: """
        Rehearsed 10 days of 2 visits. Lengths are averages, in minutes.
        Kept 1 change, and rejected 0 for breaking the lunch limit.
        Bookings moved: 2 of 2.

        Time   Visit  Was    Wait  Mostly for
        09:00  exam   12:00   0.0
        12:00  crown  09:00   0.0

        Expected                           Draft  Revised
          Wait per patient                   0.0      0.0
          Patients who wait over 15 min     0.0%     0.0%
          Overtime                           0.0      0.0
          Days with overtime                0.0%     0.0%
          Lunch overrun                      5.0      0.0
          Days at most 10 min into lunch  100.0%   100.0%

        Nobody waited.

        If nobody came late                Draft  Revised
          Wait per patient                   0.0      0.0
          Overtime                           0.0      0.0
          Days at most 10 min into lunch  100.0%   100.0%

        If each step took its usual time   Draft  Revised
          Wait per patient                   0.0      0.0
          Overtime                           0.0      0.0
          Days at most 10 min into lunch  100.0%   100.0%

        On days that the search didn't see   Draft  Revised
          Wait per patient                     0.0      0.0
          Overtime                             0.0      0.0
          Days at most 10 min into lunch    100.0%   100.0%

        The draft keeps the lunch limit (at most 10 min into lunch on 100% of days).
        The revised template keeps the lunch limit (at most 10 min into lunch on 100% of days).

        """,
    }
  })
}
