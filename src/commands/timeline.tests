// What `timeline` prints.
import server/scenarios { CommandResult, run_command }
import ../main { with_files }
import ./offices {
  crowded_draft, evening_exams, exams_and_crowns, fixed_office, half_hour_office, two_chair_office,
}

test "timeline shows each step and wait" with scenarios {
  with_files(fixed_office, crowded_draft, () => {
    expect run_command("timeline office draft") == CommandResult {
      stdout: """
        09:00 cleaning: on time, chair 1, kit set 1
          09:00-09:20  scale (hygienist 1)
          09:20-09:22  waits for the dentist
          09:22-09:23  waits for the dentist to walk over
          09:23-09:27  check (dentist and hygienist 1)
        09:10 cleaning: on time, chair 1, kit set 1
          09:10-09:12  waits for a sterile kit set
          09:12-09:25  waits for a chair
          09:25-09:35  waits for a sterile kit set
          09:35-09:55  scale (hygienist 1)
          09:55-09:59  check (dentist and hygienist 1)
        09:10 exam: 2 min late, chair 2
          09:12-09:13  waits for the dentist to walk over
          09:13-09:22  look (dentist)
          09:22-09:25  rinse
        10:00 absent: missed
        12:50 exam: 2 min late, chair 1
          12:52-13:01  look (dentist)
          13:01-13:04  rinse

        """,
    }
  })
}

test "timeline names the right hygienist, set and cause when there are several" with scenarios {
  office = two_chair_office.replace("chairs 2", "chairs 4") + """

    set mirror count 3 sterilize 0
    set scaler count 1 sterilize 5
    visit check
      step look 5 hygienist mirror
      step rest 5 nobody
      step advise 30 hygienist
    visit scaling
      step scale 10 hygienist mirror scaler
    """
  with_files(office, "09:00 check\n09:00 check\n09:00 scaling\n09:00 scaling\n", () => {
    expect run_command("timeline office draft") == CommandResult {
      stdout: """
        09:00 check: on time, chair 1, mirror set 1
          09:00-09:05  look (hygienist 1)
          09:05-09:10  rest
          09:10-09:40  advise (hygienist 2)
        09:00 check: on time, chair 2, mirror set 2
          09:00-09:05  look (hygienist 2)
          09:05-09:10  rest
          09:10-09:15  waits for a hygienist
          09:15-09:45  advise (hygienist 1)
        09:00 scaling: on time, chair 3, mirror set 3, scaler set 1
          09:00-09:05  waits for a hygienist
          09:05-09:15  scale (hygienist 1)
        09:00 scaling: on time, chair 3, mirror set 1, scaler set 1
          09:00-09:05  waits for a sterile mirror set
          09:05-09:20  waits for a sterile scaler set
          09:20-09:40  waits for a hygienist
          09:40-09:50  scale (hygienist 2)

        """,
    }
  })
}

test "timeline names each patient, in the order that they're served" with scenarios {
  draft = """
    09:00 crown for Abe
    09:00 exam for ito window 09:00-10:00
    09:00 exam for Sato fixed
    09:00 exam
    """
  with_files(exams_and_crowns, draft, () => {
    expect run_command("timeline office draft") == CommandResult {
      stdout: """
        09:00 exam: on time, chair 1
          09:00-09:30  look (dentist)
        09:00 exam for Sato: on time, chair 2
          09:00-09:30  waits for the dentist
          09:30-10:00  look (dentist)
        09:00 exam for ito: on time, chair 1
          09:00-09:30  waits for a chair
          09:30-10:00  waits for the dentist
          10:00-10:30  look (dentist)
        09:00 crown for Abe: on time, chair 2
          09:00-10:00  waits for a chair
          10:00-10:30  waits for the dentist
          10:30-11:30  fit (dentist)

        """,
    }
  })
}

test "timeline shows a late patient, a missed visit and a chair that's being wiped" with scenarios {
  office = half_hour_office("""
    walk 2
    turnover 5
    visit checkup
      step scale 20 hygienist
      step exam 5 both
    visit filling
      late 100% 10
      step numb 3 dentist
      step rest 5 nobody
      step drill 15 dentist
    visit recall
      missed 100%
      step look 5 dentist
    """)
  with_files(office, "09:00 checkup\n09:00 filling\n09:00 recall\n09:30 checkup\n", () => {
    expect run_command("timeline office draft") == CommandResult {
      stdout: """
        09:00 checkup: on time, chair 1
          09:00-09:20  scale (hygienist 1)
          09:20-09:22  waits for the dentist to walk over
          09:22-09:27  exam (dentist and hygienist 1)
        09:00 filling: 10 min late, chair 2
          09:10-09:12  waits for the dentist to walk over
          09:12-09:15  numb (dentist)
          09:15-09:20  rest
          09:20-09:27  waits for the dentist
          09:27-09:29  waits for the dentist to walk over
          09:29-09:44  drill (dentist)
        09:00 recall: missed
        09:30 checkup: on time, chair 1
          09:30-09:32  waits for a chair
          09:32-09:52  scale (hygienist 1)
          09:52-09:54  waits for the dentist to walk over
          09:54-09:59  exam (dentist and hygienist 1)

        """,
    }
  })
}

test "times after midnight go on from 24:00" with scenarios {
  with_files(evening_exams, "23:40 exam\n23:40 exam\n", () => {
    expect run_command("timeline office draft") == CommandResult {
      stdout: """
        23:40 exam: on time, chair 1
          23:40-24:30  look (dentist)
        23:40 exam: on time, chair 1
          23:40-24:30  waits for a chair
          24:30-25:20  look (dentist)

        """,
    }
  })
}
