// The template that `revise` chooses, and what it does when it finds none.
import server/scenarios { CommandResult, run_command, write_file }
import ../main { with_files }
import ../samples
import ./offices { crowded_draft, exams_and_crowns, fixed_office, half_hour_office, long_exams }

test "a revised template can be saved and used as the next draft" with scenarios {
  with_files(fixed_office, crowded_draft, () => {
    revised = run_command("revise office draft --days 3 --template-only")
    expect revised.exit_code == 0 and revised.stdout != crowded_draft
    expect revised.stdout.lines().map(line => line[6..]).sorted()
      == ["absent", "cleaning", "cleaning", "exam", "exam"]

    write_file("revised", revised.stdout)
    expect run_command("revise office revised --days 3 --template-only") == revised
  })
}

test "one patient is moved a long way, and not three a short way" with scenarios {
  draft = """
    09:00 exam for Abe fixed
    09:00 exam for Ito window 09:00-10:30
    09:30 exam for Kato window 09:00-10:30
    10:00 exam for Mori window 09:00-10:30
    """
  with_files(exams_and_crowns, draft, () => {
    expect run_command("revise office draft --days 10 --template-only") == CommandResult {
      stdout: """
        09:00 exam for Abe fixed
        09:30 exam for Kato window 09:00-10:30
        10:00 exam for Mori window 09:00-10:30
        10:30 exam for Ito window 09:00-10:30

        """,
    }
  })
}

test "a patient isn't phoned for a move that gains nothing" with scenarios {
  draft = """
    09:30 exam for Abe window 09:00-09:30
    11:00 exam for Ito window 10:30-11:00 13:00-13:00
    11:30 exam for Kato window 11:00-11:30
    """
  with_files(long_exams, draft, () => {
    expect run_command("revise office draft --days 10 --template-only") == CommandResult {
      stdout: """
        09:30 exam for Abe window 09:00-09:30
        11:00 exam for Kato window 11:00-11:30
        13:00 exam for Ito window 10:30-11:00 13:00-13:00

        """,
    }
  })
}

test "--max-moves takes any whole number from 0, and limits unnamed bookings too" with scenarios {
  with_files(exams_and_crowns, "09:00 exam\n09:00 exam\n09:00 exam\n", () => {
    for (limit, moved) in [(0, 0), (1, 1), (2, 2), (Int.max_value(), 2)] {
      outcome = run_command("revise office draft --days 1 --max-moves {limit}")
      expect outcome.exit_code == 0 and outcome.stdout.lines()[2] == "Bookings moved: {moved} of 3."
    }

    for limit in ["-1", "1.5", "few", ""] {
      expect run_command("revise office draft --max-moves {limit}").exit_code == 2
    }
  })
}

test "the one move that's allowed goes where it helps most" with scenarios {
  draft = """
    09:00 exam for Abe fixed
    09:00 exam for Ito window 09:00-09:30
    13:00 crown for Kato fixed
    13:00 crown for Mori window 13:00-14:00
    """
  with_files(exams_and_crowns, draft, () => {
    expect run_command("revise office draft --days 10 --template-only --max-moves 1")
      == CommandResult {
        stdout: """
          09:00 exam for Abe fixed
          09:00 exam for Ito window 09:00-09:30
          13:00 crown for Kato fixed
          14:00 crown for Mori window 13:00-14:00

          """,
      }
  })
}

test "the only move goes to a rare delay that costs more than a daily one" with scenarios {
  visits = """
    visit exam
      step look 31 dentist
    visit crown
      late 2% 60
      step fit 60 dentist
    """
  office = half_hour_office(visits, hygienists: 0)
  exams = "09:00 exam for Abe fixed\n09:30 exam for Ito\n"
  with_files(office, exams + "14:00 crown for Kato window 13:00-14:00\n", () => {
    expect run_command("revise office draft --template-only --max-moves 1 --seed 13")
      == CommandResult { stdout: exams + "13:00 crown for Kato window 13:00-14:00\n" }
  })
}

test "a patient stays put if their only other slot would break the lunch limit" with scenarios {
  draft = """
    09:00 crown for Ito window 09:00-09:00 11:30-12:30
    09:00 crown for Sato fixed
    """
  with_files(exams_and_crowns, draft, () => {
    expect run_command("revise office draft --days 10 --template-only") == CommandResult {
      stdout: """
        09:00 crown for Ito window 09:00-09:00 11:30-12:30
        09:00 crown for Sato fixed

        """,
    }
  })
}

test "a lunch limit that one call meets is met, though rarer days run over by more" with scenarios {
  office = """
    hours 09:00-18:00
    lunch 12:00-13:00
    lunch-limit 0 80%
    grid 10
    chairs 4
    hygienists 3
    visit exam
      step look 32 dentist
    visit cleaning
      late 5% 30-45-60
      step scale 30 hygienist
    """
  cleanings = "11:30 cleaning for Abe\n11:30 cleaning for Kato\n11:30 cleaning for Mori\n"
  with_files(office, "11:30 exam for Ito window 11:20-11:30\n" + cleanings, () => {
    ito = "11:20 exam for Ito window 11:20-11:30\n"
    expect run_command("revise office draft --template-only --max-moves 1 --seed 3")
      == CommandResult { stdout: ito + cleanings }

    with_two = run_command("revise office draft --template-only --max-moves 2")
    expect with_two.exit_code == 0 and with_two.stdout.contains(ito)
  })
}

// How `revise --template-only` ends when it can't meet the lunch limit.
fn gave_up(draft: Str) -> CommandResult {
  message = "no changes were found that meet the lunch limit, so the draft is unchanged"
  CommandResult { exit_code: 1, stdout: draft, stderr: "chairside: {message}\n" }
}

test "a lunch limit that isn't reached leaves the draft as it was, and exits with 1"
    with scenarios {
  with_files(samples.stuck_office, samples.stuck_draft, () => {
    expect run_command("revise office draft --days 3 --template-only")
      == gave_up(samples.stuck_draft)

    reported = run_command("revise office draft --days 3")
    expect reported.exit_code == 1
    expect reported.stdout.contains(
      "\nKept 0 changes, and rejected 1 for breaking the lunch limit.\nBookings moved: 0 of 3.\n"
    )
    expect reported.stdout.contains("\nThe revised template breaks the lunch limit")
  })
}

test "too few moves to mend lunch leave the draft as it was, with exit code 1" with scenarios {
  draft = """
    11:30 crown for Sato
    11:30 crown
    """
  with_files(exams_and_crowns, draft, () => {
    expect run_command("revise office draft --days 10 --template-only --max-moves 1")
      == gave_up("11:30 crown\n11:30 crown for Sato\n")
  })
}

test "--max-moves 0 moves nobody, even where one shift would mend lunch" with scenarios {
  with_files(long_exams, "11:30 exam for Ito\n", () => {
    expect run_command("revise office draft --days 10 --template-only --max-moves 0")
      == gave_up("11:30 exam for Ito\n")
  })
}
