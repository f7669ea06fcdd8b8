const settings = """
  hours 09:00-18:00
  lunch 12:00-13:30
  lunch-limit 10 90%
  grid 15
  chairs 3
  hygienists 2

  """

// Returns what's wrong with an office, as "line: message".
fn complaint(text: Str) -> Text {
  _ = parse(text) catch e {
    return if e.line is some(line) { "{line}: {e.message}" } else { e.message }
  }

  "nothing"
}

test "reads the settings" {
  clinic = parse(settings + "walk 1\nturnover 4\novertime-weight 7")
  expect clinic.hours
    == Hours { opens: 540, lunch_starts: 720, lunch_ends: 810, closes: 1080, grid: 15 }
  expect clinic.lunch_limit == LunchLimit { minutes: 10, share: 90 }
  expect (clinic.chairs, clinic.hygienists) == (3, 2)
  expect (clinic.walk, clinic.turnover, clinic.overtime_weight) == (1, 4, 7)

  plain = parse(settings)
  expect (plain.walk, plain.turnover, plain.overtime_weight) == (0, 0, 3)
}

test "reads a visit, whose tray keeps each set until the last step that names it" {
  clinic = parse(
    settings + """
      set basic count 5 sterilize 40
      set scaler count 2 sterilize 30
      visit checkup
        missed 5%
        late 20% 1-5-15
        step scaling 15-20-30 hygienist scaler basic
        step exam 4 dentist basic
      """
  )
  expect clinic.set_kinds[1] == SetKind { name: "scaler", count: 2, sterilizing: 30 }
  expect clinic.visit_types[0] == VisitType {
    name: "checkup",
    missed: 5,
    late: 20,
    lateness: Spread { shortest: 1, usual: 5, longest: 15 },
    steps: [
      Step {
        name: "scaling",
        length: Spread { shortest: 15, usual: 20, longest: 30 },
        staff: :hygienist,
      },
      Step { name: "exam", length: Spread { shortest: 4, usual: 4, longest: 4 }, staff: :dentist },
    ],
    tray: [TraySet { kind: 1, last_step: 0 }, TraySet { kind: 0, last_step: 1 }],
  }
}

test "a mistake is reported with its line" {
  expect complaint(settings + "chair 3") == `7: there's no setting called "chair"`
  expect complaint(settings + "grid 5") == `7: "grid" is given twice`
  expect complaint(settings + "walk 1 2") == `7: expected the end of the line, but found "2"`
  expect complaint(settings + "missed 5%") == `7: "missed" needs a "visit" line above it`
  expect complaint(settings + "visit a\nvisit a") == `8: "visit a" is given twice`
  expect complaint(settings + "visit a\nmissed 1%\nmissed 2%") == `9: "missed for a" is given twice`
  expect complaint(settings + "visit a\nstep b 5 nurse")
    == `8: expected dentist, hygienist, both or nobody, but found "nurse"`
  expect complaint(settings + "visit a\nstep b 5 both kit")
    == `8: no "set" line above describes "kit"`
  expect complaint(settings + "set kit count 1 sterilize 5\nvisit a\nstep b 5 both kit kit")
    == `9: the step names "kit" twice`
}

test "a length has to be positive, in order and no more than a day" {
  length = each("0", "0-1-2", "5-4-6", "5-7-6", "5-6", "1-2-3-4", "1441", "-5", "2.5")
  expect complaint(settings + "visit a\nstep b {length} both").starts_with("8: expected minutes")
}

test "an office that couldn't run its day is refused" {
  expect complaint(settings + "visit a") == `"a" has no steps`
  expect complaint(settings.replace("hygienists 2", "hygienists 0") + "visit a\nstep b 5 both")
    == `"a" needs a hygienist, but there are none`
  expect complaint(settings.replace("chairs 3", "chairs 0")).starts_with("5: expected a whole")
  expect complaint(settings + "set kit count 0 sterilize 5").starts_with("7: expected a whole")
  expect complaint(settings.replace("12:00-13:30", each("09:00-10:00", "17:00-18:00")))
    == "lunch has to start after opening, and end before closing"
}

test "a required setting that's left out is named" {
  keyword = each("hours", "lunch", "lunch-limit", "grid", "chairs", "hygienists")
  expect complaint(settings.replace("{keyword} ", "# ")) == "there's no \"{keyword}\" line"
}

type SetName = basic | scaler | surgical
type StepSets = List<List<SetName>> where 1 <= it.size <= 8

// The replay is proved to hold a visit's tray. This shows that the tray is what the file asks for.
test "a tray has just the sets that the steps name, each until its last mention" (steps: StepSets) {
  var text: Text = settings
  for name in SetName.all { text.add("set {name.name} count 1 sterilize 5\n") }
  text.add("visit other\nstep a 5 nobody basic\nvisit checkup\n")
  for names in steps {
    words = SetName.all.filter(name => names.has(name)).map(name => name.name)
    text.add("step a 5 nobody {words.join(" ")}\n")
  }

  wanted = SetName.all.filter_map(name => {
    TraySet { kind: Int(name), last_step: try steps.find_last_where(names => names.has(name)) }
  })

  expect parse(text).visit_types[1].tray.sorted_by(set => set.kind) == wanted
}

test "a kind of set can't be given twice, with two counts or sterilizing times" {
  expect complaint(settings + "set kit count 1 sterilize 5\nset kit count 1 sterilize 50")
    == `8: "set kit" is given twice`
}

test "a set line may end with the minutes between its rounds" {
  minutes = each(1, 60, 1440)
  expect parse(settings + "set restock count 1 sterilize 5 restock {minutes}").set_kinds
    == [SetKind { name: "restock", count: 1, sterilizing: 5, restock: minutes }]
}

test "restock takes one whole number from 1 to 1,440" {
  line = settings + "set kit count 1 sterilize 5"
  word = each("0", "1441", "-60", "7.5", "hourly")
  expect complaint("{line} restock {word}")
    == "7: expected a whole number from 1 to 1440, but found \"{word}\""
  expect complaint("{line} restock 60 restock 30")
    == `7: expected the end of the line, but found "restock"`
  expect complaint("{line} 60") == `7: expected the end of the line, but found "60"`
}
