import ./clock
import ./samples

// Replays an office whose lengths and lateness are fixed, so that all its days are the same.
fn only_day(office_lines: Str, bookings: Str) -> Day {
  clinic = samples.short_day(office_lines)
  plan = samples.bookings(clinic, bookings)
  replay(clinic, plan, luck.draw(clinic, plan, 1, 1))
}

fn period(from: Int, until: Int) -> Text { "{clock.format(from)}-{clock.format(until)}" }

fn Day.steps_of(self, visit: Size) -> List<Text> {
  @treatments.filter(step => step.visit == visit).map(step => period(step.from, step.until))
}

fn Day.waits_of(self, visit: Size) -> List<(Cause, Text)> {
  own = @waits.filter(wait => wait.visit == visit)
  own.map(wait => (wait.cause, period(wait.from, wait.until)))
}

test "the dentist treats another chair while an anesthetic takes effect, and walks between them" {
  day = only_day(
    """
      chairs 2
      hygienists 0
      walk 1
      visit filling
        step inject 3 dentist
        step numb 5 nobody
        step drill 10 dentist
        step polish 2 dentist
      visit exam
        step look 8 dentist
      """,
    "09:00 filling, 09:00 exam",
  )
  expect day.steps_of(0) == ["09:01-09:04", "09:04-09:09", "09:14-09:24", "09:24-09:26"]
  expect day.steps_of(1) == ["09:05-09:13"]
  expect day.waits_of(1) == [(:dentist, "09:00-09:04"), (:dentist_walking, "09:04-09:05")]
}

test "a patient waits for the chair to be wiped, and then for the set to be sterilized" {
  day = only_day(
    """
      chairs 1
      hygienists 1
      turnover 3
      set scaler count 1 sterilize 30
      visit cleaning
        step scale 10 hygienist scaler
        step advise 5 hygienist
      """,
    "09:00 cleaning, 09:10 cleaning",
  )
  expect day.waits_of(1) == [(:chair, "09:10-09:18"), (:set(0), "09:18-09:40")]
  expect day.steps_of(1) == ["09:40-09:50", "09:50-09:55"]
}

test "a round passes over a set that's still being sterilized" {
  day = only_day(
    "chairs 2\nhygienists 0\nset kit count 1 sterilize 10 restock 60\nvisit a\nstep look 55 dentist kit",
    "09:00 a, 10:00 a",
  )
  expect day.waits_of(1) == [(:set(0), "10:00-11:00")]
}

test "each kind of set has its own rounds" {
  day = only_day(
    """
      chairs 2
      hygienists 0
      set mirror count 1 sterilize 0 restock 25
      set probe count 1 sterilize 0 restock 40
      visit exam
        step look 10 dentist mirror probe
      """,
    "09:00 exam, 09:10 exam",
  )
  expect day.waits_of(1) == [(:set(0), "09:10-09:25"), (:set(1), "09:25-09:40")]
}

test "a step for both waits until the dentist and a hygienist are free together" {
  day = only_day(
    """
      chairs 3
      hygienists 1
      visit exam
        step look 10 dentist
      visit cleaning
        step scale 25 hygienist
      visit surgery
        step cut 20 both
      """,
    "09:00 exam, 09:00 cleaning, 09:00 surgery",
  )
  expect day.waits_of(2) == [(:dentist, "09:00-09:10"), (:hygienist, "09:10-09:25")]
  expect day.steps_of(2) == ["09:25-09:45"]
}

test "a late patient holds nobody up, but goes ahead of later bookings once there" {
  day = only_day(
    """
      chairs 1
      hygienists 0
      visit tardy
        late 100% 25
        step look 5 dentist
      visit prompt
        step look 20 dentist
      """,
    "09:00 tardy, 09:10 prompt, 09:20 prompt",
  )
  expect [0, 1, 2].flat_map(visit => day.steps_of(visit))
    == ["09:30-09:35", "09:10-09:30", "09:35-09:55"]
  expect day.waits_of(0) == [(:chair, "09:25-09:30")]
}

test "a missed visit uses nothing" {
  day = only_day("chairs 1\nhygienists 0\nvisit a\nmissed 100%\nstep look 5 dentist", "09:00 a")
  expect day.stays.is_empty() and day.treatments.is_empty() and day.chairs.loans.is_empty()
}

test "a morning that runs through lunch holds up the afternoon" {
  day = only_day("chairs 1\nhygienists 0\nvisit a\nstep look 80 dentist", "10:50 a, 12:00 a")
  expect day.steps_of(1) == ["12:10-13:30"]
}

test "names change nothing that happens in a day" (seed: u32) {
  (clinic, plain) = samples.invented(seed)
  (_, named) = samples.invented_with_names(seed)
  expect replay(clinic, named, luck.draw(clinic, named, seed, 1))
    == replay(clinic, plain, luck.draw(clinic, plain, seed, 1))
}
