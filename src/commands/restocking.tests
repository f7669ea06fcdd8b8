// Sets that come back on the assistant's rounds, as each command shows them.
import server/scenarios { CommandResult, run_command }
import ../main { refusal, with_files }
import ./offices { half_hour_office }

// Each exam takes 20 minutes and a basic set. `terms` is the rest of that set's line.
fn exams_with_sets(terms: Str) -> Text {
  half_hour_office("set basic {terms}\nvisit exam\nstep look 20 dentist basic")
}

test "a round brings back every used set, in time to seat a patient that minute" with scenarios {
  office = exams_with_sets("count 2 sterilize 10 restock 60")
  draft = "09:00 exam\n09:00 exam\n09:30 exam for Ito\n10:00 exam\n"
  with_files(office, draft, () => {
    expect run_command("timeline office draft") == CommandResult {
      stdout: """
        09:00 exam: on time, chair 1, basic set 1
          09:00-09:20  look (dentist)
        09:00 exam: on time, chair 2, basic set 2
          09:00-09:20  waits for the dentist
          09:20-09:40  look (dentist)
        09:30 exam for Ito: on time, chair 1, basic set 1
          09:30-10:00  waits for a sterile basic set
          10:00-10:20  look (dentist)
        10:00 exam: on time, chair 2, basic set 2
          10:00-10:20  waits for the dentist
          10:20-10:40  look (dentist)

        """,
    }
  })
}

test "rounds are counted from opening, and go on through lunch and after closing" with scenarios {
  office = exams_with_sets("count 1 sterilize 10 restock 45").replace("09:00", "09:10")
  draft = "11:40 exam\n11:40 exam\n13:00 exam\n13:30 exam\n14:30 exam\n14:30 exam\n"
  with_files(office, draft, () => {
    expect run_command("timeline office draft") == CommandResult {
      stdout: """
        11:40 exam: on time, chair 1, basic set 1
          11:40-12:00  look (dentist)
        11:40 exam: on time, chair 1, basic set 1
          11:40-12:10  waits for a sterile basic set
          12:10-12:30  look (dentist)
        13:00 exam: on time, chair 1, basic set 1
          13:00-13:20  look (dentist)
        13:30 exam: on time, chair 1, basic set 1
          13:30-13:40  waits for a sterile basic set
          13:40-14:00  look (dentist)
        14:30 exam: on time, chair 1, basic set 1
          14:30-14:50  look (dentist)
        14:30 exam: on time, chair 1, basic set 1
          14:30-15:10  waits for a sterile basic set
          15:10-15:30  look (dentist)

        """,
    }
  })
}

test "a set whose step ends on the minute of a round misses it" with scenarios {
  office = exams_with_sets("count 1 sterilize 10 restock 30").replace("look 20", "look 30")
  draft = "09:00 exam\n09:30 exam\n"
  with_files(office, draft, () => {
    expect run_command("timeline office draft") == CommandResult {
      stdout: """
        09:00 exam: on time, chair 1, basic set 1
          09:00-09:30  look (dentist)
        09:30 exam: on time, chair 1, basic set 1
          09:30-10:00  waits for a sterile basic set
          10:00-10:30  look (dentist)

        """,
    }
  })
}

test "a kind of set with no rounds is back as soon as it's sterile" with scenarios {
  office = exams_with_sets("count 1 sterilize 10 restock 60") + """
    set handpiece count 1 sterilize 25
    visit filling
      step numb 10 dentist basic
      step drill 30 dentist basic handpiece
      step rest 25 nobody
    visit adjust
      step grind 10 dentist handpiece
    """
  draft = "09:00 filling\n09:30 exam\n09:30 adjust\n"
  with_files(office, draft, () => {
    expect run_command("timeline office draft") == CommandResult {
      stdout: """
        09:00 filling: on time, chair 1, basic set 1, handpiece set 1
          09:00-09:10  numb (dentist)
          09:10-09:40  drill (dentist)
          09:40-10:05  rest
        09:30 exam: on time, chair 2, basic set 1
          09:30-10:00  waits for a sterile basic set
          10:00-10:20  look (dentist)
        09:30 adjust: on time, chair 1, handpiece set 1
          09:30-10:00  waits for a sterile handpiece set
          10:00-10:05  waits for a chair
          10:05-10:20  waits for the dentist
          10:20-10:30  grind (dentist)

        """,
    }
  })
}

test "replay counts the wait for a round as a wait for a sterile set" with scenarios {
  office = exams_with_sets("count 1 sterilize 10 restock 60")
  draft = "09:00 exam\n09:30 exam\n"
  with_files(office, draft, () => {
    expect run_command("replay office draft --days 10") == CommandResult {
      stdout: """
        Rehearsed 10 days of 2 visits. Lengths are averages, in minutes.

        Time   Visit  Wait  Mostly for
        09:00  exam    0.0
        09:30  exam   30.0  a sterile basic set

        Expected                          Draft
          Wait per patient                 15.0
          Patients who wait over 15 min   50.0%
          Overtime                          0.0
          Days with overtime               0.0%
          Lunch overrun                     0.0
          Days at most 0 min into lunch  100.0%

        Waiting per day, by cause  Draft
          For a sterile basic set   30.0

        If nobody came late               Draft
          Wait per patient                 15.0
          Overtime                          0.0
          Days at most 0 min into lunch  100.0%

        If each step took its usual time   Draft
          Wait per patient                  15.0
          Overtime                           0.0
          Days at most 0 min into lunch   100.0%

        The draft keeps the lunch limit (at most 0 min into lunch on 100% of days).

        """,
    }
  })
}

test "revise moves a patient to the round that brings their set" with scenarios {
  office = exams_with_sets("count 1 sterilize 10 restock 60")
  draft = "09:00 exam for Sato fixed\n09:30 exam for Ito window 09:00-10:00\n"
  with_files(office, draft, () => {
    expect run_command("revise office draft --days 10 --template-only") == CommandResult {
      stdout: """
        09:00 exam for Sato fixed
        10:00 exam for Ito window 09:00-10:00

        """,
    }
  })
}

test "restock with 0 or no minutes is refused, with its file and line" with scenarios {
  (minutes, problem) = each(("0", `found "0"`), ("", "the line ends"))
  with_files(exams_with_sets("count 1 sterilize 10 restock {minutes}"), "09:00 exam\n", () => {
    expect run_command("replay office draft")
      == refusal("office:7: expected a whole number from 1 to 1440, but {problem}")
  })
}
