# chairside

Chairside helps the manager of a small dental office choose appointment times that cut waiting and late
finishes. You describe the office, with its chairs, hygienists, instrument sets and one roaming dentist,
and you write a draft of the day's bookings. Chairside rehearses that day a thousand times, with late
patients, missed visits and steps that run long. Then it moves bookings, and prints the revised times,
the waits to expect and their causes.

## Running it

From the top of the project, build the program and revise the example:

    stet build -o tmp/chairside
    tmp/chairside revise examples/office.txt examples/draft.txt

These are some lines of the report. "Was" is the draft time of a booking that has moved, and lengths are
averages, in minutes.

    Time   Visit        Was    Wait  Mostly for
    09:30  checkup              3.8  the dentist
    09:30  checkup      10:00   5.4  the dentist
    09:30  filling              2.0  the dentist to walk over

    Expected                          Draft  Revised
      Wait per patient                  8.1      3.7
      Overtime                         10.8      0.8
      Days at most 10 min into lunch  86.7%    95.7%

    Waiting per day, by cause       Draft  Revised
      For the dentist               112.7     55.2
      For a chair                    53.4      9.7

The next three commands save the revision, report on it without changing it, and follow a single day:

    tmp/chairside revise examples/office.txt examples/draft.txt --template-only > tmp/revised.txt
    tmp/chairside replay examples/office.txt tmp/revised.txt --days 5000 --seed 2
    tmp/chairside timeline examples/office.txt tmp/revised.txt --day 3

Once patients are booked, each booking that moves is a phone call. `--max-moves` allows only so many,
and the report says how many it made. Five moves cut the example's wait from 8.1 minutes to 5.0:

    tmp/chairside revise examples/office.txt examples/draft.txt --max-moves 5

`--days` sets how many days are rehearsed, from 1 to 100,000, and another `--seed` gives other days. The
same files and options always give the same output.

If no revision is found that keeps the lunch limit, the draft comes back as it was, and the exit code
is 1. It's 2 for a mistake in the command or the files, 3 if the output couldn't be written, and 141 if
its pipe was closed.

## How it revises a draft

A **template** is a day's bookings, whether it's your draft or a revision. A **slot** is a time on the
office's booking grid.

A template's **score** is the minutes that its patients wait, plus a penalty for each minute that the
office runs into lunch or past closing. The penalty is the office's `overtime-weight`, and a lower score
is better. The **lunch limit** says how far the morning may run into lunch, and on what share of the
rehearsed days that has to hold. Meeting it comes before the score.

The search makes one change at a time, until no change helps. There are three kinds of change:
- A **shift** moves one booking to another slot.
- A **swap** gives two bookings of different types each other's times.
- A **slide** moves a run of neighboring bookings one slot earlier or later.

After a change, two visits of the same type may **trade** times, if that puts one of them back at its
draft time and so spares a call. Only the names change places, so the day goes just the same.

The search finds a good template and not always the best, so another seed may find a better one.
- It can miss a way to meet the lunch limit that takes two or more changes.
- It can do worse when more moves are allowed, or with no `--max-moves` at all.
- It can make more calls than the fewest possible, since it only puts patients back one at a time.

More bookings make the search much slower, and fewer days make it quicker. Patients' names and
`--max-moves` can slow it too, since it then tries every slot. These are rough times on four cores, at
the default of 1,000 days:

| Draft | No names or `--max-moves` | Every booking named | `--max-moves 15` |
|-|-|-|-|
| The example's 28 bookings | 8 seconds | 15 seconds | 30 seconds |
| Each of them twice | 2 minutes | 6 minutes | 5 minutes |

## The two files

Both files are UTF-8 text. A `#` of any width starts a comment at the start of a line or after white space,
and one that's joined to the word before it is refused. So `Sato#2 fixed` is a mistake, but
`Sato #2 fixed` is Sato and a comment: that patient isn't fixed.

A name is one word, in any language, and a patient's is printed exactly as it's typed. Digits may be
full-width, but a superscript or subscript one, as in `5²`, is refused in any number, length, time or
percentage.

A draft has a line for each booking, in any order:

| Line | Meaning |
|-|-|
| `09:30 checkup` | This booking has no name, and may go anywhere. |
| `09:30 checkup for Sato` | This patient may go anywhere. A name is used once, and can't be `fixed` or `window`. |
| `10:00 filling for 伊藤 fixed` | This booking never moves. |
| `10:30 checkup for Kato window 09:30-11:00 16:00-17:00` | It starts in one of these ranges, ends included, in the draft and the revision alike. |

The office's file has these lines, of which the first six are required.
[examples/office.txt](examples/office.txt) is a whole one.

| Line | Meaning |
|-|-|
| `hours 09:30-18:30` | Overtime runs from closing until the last patient leaves. |
| `lunch 13:00-14:30` | Nobody is booked in it. It's overrun until the last morning patient leaves. |
| `lunch-limit 10 90%` | On at least 90% of days, lunch is overrun by at most 10 minutes. |
| `grid 10` | Bookings are at multiples of 10 minutes from opening, or from the end of lunch. |
| `chairs 3` | There are 3 chairs. |
| `hygienists 2` | There are 2 hygienists. There's always exactly one dentist. |
| `walk 1` | The dentist takes 1 minute to reach another chair. It's 0 if left out. |
| `turnover 3` | A chair is out of use for 3 minutes after a visit. It's 0 if left out. |
| `overtime-weight 3` | A minute of overtime or lunch overrun is as bad as 3 of one patient's waiting. It's 3 if left out. |
| `set basic count 7 sterilize 40` | There are 7 such sets, and each is back 40 minutes after use. Put it above the steps that name it. |
| `set basic count 7 sterilize 10 restock 60` | An assistant restocks this kind every 60 minutes (1 to 1,440), counted from opening. A used set is back at the first round after its last step ends, or the first that finds it sterile if that's later. |
| `visit checkup` | This begins a type of visit, which the next three lines describe. |
| `missed 8%` | This share of patients don't come. |
| `late 25% 1-5-15` | This share of the rest are late, by this length of time. |
| `step scaling 15-20-30 hygienist basic scaler` | This gives the next step's name, length, staff and any sets. The staff is `dentist`, `hygienist`, `both` or `nobody`. |

A length is whole minutes, either fixed (`5`) or shortest-usual-longest (`15-20-30`), and at most
1,440. Counts and the weight go up to 1,000. [NOTES.md](NOTES.md) has the rules of a rehearsed day.

## What's proved, and what's only tested

These are the promises that a manager depends on. Each is proved for any office, draft and luck.
- **Nothing is double-booked.** No dentist, hygienist, chair or set serves two visits at once, and none is
  used again before its sterilizing or wiping time is up.
- **No visit is lost.** The revision has just as many visits of each type as the draft. Every booking is
  on the grid, in opening hours and outside lunch.
- **Patients' terms are kept.** Each named patient is in the revision once, with their own type of visit,
  at a time that their line allows. No more bookings are moved than `--max-moves` allows.
- **The lunch limit is kept.** You get a template that keeps it on the rehearsed days, or else your own
  draft. Other days may go worse, so the report also shows days that the search didn't see.
- **A sound draft isn't made worse.** If the draft keeps the lunch limit, the revision's score on the
  rehearsed days is no higher. If it doesn't, meeting the limit comes first, and the score may get worse.

The proofs start from the office, the draft and the options as they were read, and stop before anything
is printed. They're about the runs that finish, and don't show that the program never crashes or runs
forever. `stet prove --thorough` checks them, and `stet test --thorough --scripts` runs the tests.

### Also proved of each rehearsed day

[src/day_rules.stet](src/day_rules.stet) has the exact terms.
- Each step is done with a chair, and the staff and sets that it calls for. There's one dentist, and the
  other counts and cleaning times are the office's.
- A used set of a kind with `restock` comes back only on one of its rounds. When it's sent to be
  sterilized, it's due back on the first later round that finds it sterile. With no `restock`, it's due
  back the minute that it's sterile.
- In no minute do the steps under way, with the cleaning and any wait for a round after them, need more
  than the office has.
- Every patient who comes gets every step once, in order and at its full length. Nobody is left
  waiting when the day ends, and a missed visit uses nothing.
- Each minute from a patient's arrival until they leave is in exactly one step or one wait.

### Also proved of the score

- A day's lunch overrun is exactly how far into lunch the last morning patient leaves. A morning
  patient is anyone booked before lunch, however late they come.
- A day's overtime is exactly how long after closing the last patient leaves.
- Patients' total time in lunch and after closing is exactly how far into lunch each morning patient
  leaves, and how long after closing each patient does, all added up.
- A template's score is all of its waiting, plus its overrun and overtime times `overtime-weight`.
- The lunch limit counts as kept exactly when no more days run over it than its share allows.

### Also proved of the search

These are about the rehearsed days, and [src/search_rules.stet](src/search_rules.stet) has the exact terms.
- The count of moves is the number of the draft's lines that are left, after crossing off each that has
  its own equal line in the revision.
- No two visits of one type could trade their revised times, within their ranges, and leave fewer moved.
- No named patient stays moved who could go back alone to their draft time, keep the lunch limit, and
  add nothing to the score or to patients' total time in lunch and after closing. That's judged after any
  trade that would spare another call.
- If shifting one of the draft's bookings to a slot that its line allows would keep the lunch limit, the
  revision keeps it, unless `--max-moves` is 0.
- With `--max-moves` of 1 or more, no such shift keeps the limit and beats the revision's score by a
  tenth of a minute a day or more.
- If the revision keeps the limit, no single change on the search's list is left that would keep it too,
  fit `--max-moves` and save a tenth of a minute a day. With any name or `--max-moves`, that list has a
  shift to every slot that a booking's line allows.
- A shift or a swap moves just its own bookings, to just the right times.

### Only tested

- The files are read correctly. That includes comments, digits, which spellings are one name, which sets
  each step needs, and the ranges on a patient's line.
- A set is sent to be sterilized as soon as its last step ends, and no later.
- Nobody waits longer than they have to, the right patient goes first, a patient keeps one chair between
  steps, the dentist walks when they should, and a wait is put down to the right cause. The replay is
  compared with a minute-by-minute model, on invented offices.
- Names change nothing in a rehearsed day, and the "Was" column agrees with the count of moves.
- The search's list has the other changes that it should: shifts of 1, 2, 4 or more slots, swaps and
  slides.
- A slide puts its bookings at the times that it should. One that moved nothing would meet the proofs.
- A trade alters no figure. With names or `--max-moves`, it also leaves in place the change that it follows.
- Two or more scarce moves go where they help most, in the cases that are tested. They're spent a change
  at a time, and shortlisted on a sample of the days, so the best set of moves can be missed.
- The search meets the lunch limit in some cases that take more than one shift. It doesn't always.
- The random draws have the right odds, and `--seed`, `--days` and `--day` choose the right days.
- The report's averages, everything that's printed, and the exit codes are right.

### Checked on every run

The program checks that the office, as it was read, has at least one of everything that its visits need,
and that no visit takes two sets of a kind. The replay's proofs rely on that. The replay also stops if it
would hand out what isn't ready, take back what a visit doesn't have, or end a use before it began.

## Finding your way in the code

| To see | Read, in src/ |
|-|-|
| The command line | main.stet |
| How the files are read | office_file.stet, template_file.stet, patients.stet, lines.stet |
| What a template is, and how it can change | template.stet, template_changes.stet |
| How a day is drawn, replayed and scored | luck.stet, day.stet, pool.stet, score.stet |
| What the search promises, and how it runs | search.stet, search_rules.stet |
| What it tries, and in what order | modes.stet, candidates.stet, search_screening.stet, ranking.stet |
| Who has moved, and the trades that spare a call | moves.stet |
| What's printed | report.stet, forecast.stet, timeline.stet |

A module's tests are beside it, and src/commands/ has the tests of whole commands, by subject. The
scripts in test/ and slow/ run the built program, and the one in slow/ has to be run by hand.
