# chairside

Rehearses a small dental office's day, with its chairs, hygienists, instrument sets and one roaming
dentist. It replays a draft of the day's bookings a thousand times, with late patients, missed visits
and steps that run long. Then it shifts and swaps bookings to cut waiting and late finishes.

## Running it

    stet build -o tmp/chairside
    tmp/chairside revise examples/office.txt examples/draft.txt

That takes a few seconds, and prints the revised template, what to expect and why. In part:

    Time   Visit        Was    Wait  Mostly for
    09:30  checkup              3.8  the dentist
    09:30  checkup      10:00   5.4  the dentist
    09:30  filling              2.0  the dentist to walk over

    Expected                          Draft  Revised
      Wait per patient                  8.1      3.7
      Overtime                         10.8      0.8
      Days at most 10 min into lunch  86.7%    95.7%

    Waiting per day, by cause       Draft  Revised
      For the dentist               112.7     55.2
      For a chair                    53.4      9.7

You can also save the revision, report on a template without changing it, and follow a single day:

    tmp/chairside revise examples/office.txt examples/draft.txt --template-only > tmp/revised.txt
    tmp/chairside replay examples/office.txt tmp/revised.txt --days 5000 --seed 2
    tmp/chairside timeline examples/office.txt tmp/revised.txt --day 3

Once patients are booked, each move is a phone call. `--max-moves` allows only so many, and the
report says how many it made. Five cut the example's wait from 8.1 minutes to 5.0:

    tmp/chairside revise examples/office.txt examples/draft.txt --max-moves 5

The same files, `--days` (1 to 100,000) and `--seed` always give the same output. The search gets
much slower with more bookings: twice the example's takes most of a minute, which fewer days shorten.
With names or `--max-moves` it tries every slot, which is slower. The example then takes up to 20
seconds, and twice its bookings take two minutes with names, or seven with `--max-moves 15`.

It finds a good template and not always the best, so another seed may find a better one. It can:
- miss a way to meet the lunch limit that takes two or more changes
- do worse when more moves are allowed, or with no `--max-moves` at all
- make more calls than the fewest possible, since it only puts patients back one at a time

The exit code is 1 if no template was found that keeps the lunch limit, 2 for a mistake in the
command or the files, 3 if the output couldn't be written, and 141 if its pipe was closed.

## The two files

Both are UTF-8 text. A `#` of any width starts a comment at the start of a line or after white space,
and one that's joined to the word before it is refused. So `Sato#2 fixed` is a mistake, but
`Sato #2 fixed` is Sato and a comment: that patient isn't fixed.

A name is one word, in any language, and a patient's is printed exactly as it's typed. Digits may be
full-width, but a superscript or subscript one in a number, as in `5²`, is refused.

A draft has a line for each booking, in any order:

| Line | Meaning |
|-|-|
| `09:30 checkup` | An unnamed booking, which may go anywhere. |
| `09:30 checkup for Sato` | A patient, who may go anywhere. A name is used once, and can't be `fixed` or `window`. |
| `10:00 filling for 伊藤 fixed` | This booking never moves. |
| `10:30 checkup for Kato window 09:30-11:00 16:00-17:00` | It starts in one of these ranges, ends included, in the draft and the revision alike. |

The office's file has these lines, of which the first six are required.
[examples/office.txt](examples/office.txt) is a whole one.

| Line | Meaning |
|-|-|
| `hours 09:30-18:30` | Overtime runs from closing until the last patient leaves. |
| `lunch 13:00-14:30` | Nobody is booked in it. It's overrun until the last morning patient leaves. |
| `lunch-limit 10 90%` | On at least 90% of days, lunch is overrun by at most 10 minutes. |
| `grid 10` | Bookings are at multiples of 10 minutes from opening, or from the end of lunch. |
| `chairs 3` | |
| `hygienists 2` | There's always exactly one dentist. |
| `walk 1` | The minutes that the dentist takes to reach another chair. It's 0 if left out. |
| `turnover 3` | The minutes that a chair is out of use after a visit. It's 0 if left out. |
| `overtime-weight 3` | A minute of overtime or lunch overrun is as bad as 3 of one patient's waiting. It's 3 if left out. |
| `set basic count 7 sterilize 40` | There are 7 such sets, and each is back 40 minutes after use. Put it above the steps that name it. |
| `set basic count 7 sterilize 10 restock 60` | An assistant restocks this kind every 60 minutes (1 to 1,440), counted from opening. A used set is back at the first round after its last step ends, or the first that finds it sterile if that's later. |
| `visit checkup` | Begins a type of visit, which the next three describe. |
| `missed 8%` | The share of patients who don't come. |
| `late 25% 1-5-15` | The share of the rest who are late, and by how long. |
| `step scaling 15-20-30 hygienist basic scaler` | The next step: its name, length, staff and any sets. The staff is `dentist`, `hygienist`, `both` or `nobody`. |

A length is whole minutes, either fixed (`5`) or shortest-usual-longest (`15-20-30`), and at most
1,440. Counts and the weight go up to 1,000. [NOTES.md](NOTES.md) has the rules of a rehearsed day.

## What's proved, and what's only tested

Proved of every replayed day, for any office, template and luck ([src/day_rules.stet](src/day_rules.stet)
has the exact terms):
- Each step is done with a chair, and the staff and sets that it calls for.
- No dentist, hygienist, chair or set serves two visits at once, and none is used again before its
  sterilizing or wiping time is up. There's one dentist, and the other counts and times are the office's.
- A used set of a kind with `restock` comes back only on one of its rounds. When it's sent to be
  sterilized, it's due back on the first later round that finds it sterile. With no `restock`, it's due
  back the minute that it's sterile.
- So in no minute do the steps under way, with the cleaning and any wait for a round after them, need
  more than the office has.
- Every patient who comes gets every step once, in order and at its full length. Nobody is left
  waiting when the day ends, and a missed visit uses nothing.
- Each minute from a patient's arrival until they leave is in exactly one step or one wait.

Proved of the score:
- A day's lunch overrun is exactly how far into lunch the last morning patient leaves. A morning
  patient is anyone booked before lunch, however late they come.
- A day's overtime is exactly how long after closing the last patient leaves.
- Patients' total time in lunch and after closing is exactly how far into lunch each morning patient
  leaves, and how long after closing each patient does, all added up.
- A template's score is all of its waiting, plus its overrun and overtime times `overtime-weight`.
- The lunch limit counts as kept exactly when no more days run over it than its share allows.

Proved of the search:
- It returns just as many visits of each type as the draft has.
- Every booking in a template is on the grid, in opening hours and outside lunch.
- Each named patient is in the revision once, with their own type of visit, at a time that their line
  allows.
- No more bookings are moved than `--max-moves` allows. To count the moves, cross off each line of the
  draft that has its own equal line in the revision: the lines that are left were moved.
- No two visits of one type could trade their revised times, within their ranges, and leave fewer moved.
- No named patient stays moved who could go back alone to their draft time, keep the lunch limit, and
  add nothing to the score or to patients' total time in lunch and after closing. That's judged after any
  trade of times that would spare another call. That a trade alters no figure is only tested.
- It returns a template that keeps the lunch limit on the rehearsed days, or else the draft
  itself. Other days may go worse, so the report also shows days that the search didn't see.
- If shifting one of the draft's bookings to a slot that its line allows would keep the limit on those
  days, the revision keeps it, unless `--max-moves` is 0.
- With `--max-moves` of 1 or more, no such shift keeps the limit and beats the revision's score by a
  tenth of a minute a day or more, on those days.
- If the draft keeps the limit, the revision's score on those days is no worse. If it doesn't, meeting
  the limit comes first, and the score may get worse.
- If the revision keeps the limit, no single change on the search's list is left that would keep it
  too, fit `--max-moves` and save a tenth of a minute a day, on those days. A shift or a swap moves just
  its own bookings, to just the right times. What a slide or a trade does is only tested, as below.
- With any name or `--max-moves`, that list has a shift to every slot that a booking's line allows.

The proofs start from the office, the draft and the options as they were read, and stop before anything
is printed. They're about the runs that finish, and don't show that the program never crashes or runs
forever.

Only tested:
- Reading the files, including comments, digits, which spellings are one name, which sets each step
  needs, and the ranges on a patient's line.
- That a set is sent to be sterilized as soon as its last step ends, and no later. That an office with
  no `restock` gets the answers that it did before there were rounds.
- That names change nothing in a replayed day, and that the "Was" column agrees with the count of moves.
- That two or more scarce moves go where they help most. They're spent a change at a time, and
  shortlisted on a sample of the days, so the best set of moves can be missed.
- That nobody waits longer than they have to, who goes first, that a patient keeps one chair between
  steps, when the dentist walks, and that a wait is put down to the right cause. The replay is
  compared with a minute-by-minute model, on invented offices.
- That the search's list has the other changes that it should: shifts of 1, 2, 4 or more slots, swaps,
  and slides, which move a run of bookings by one slot.
- That a slide puts its bookings at the times that it should. One that moved nothing would
  meet the proofs. With names or `--max-moves`, also that trading times to spare a call leaves the
  change in place, and alters no figure.
- That the search meets the lunch limit where that takes more than one shift. It doesn't always.
- The odds of the random draws, and which days `--seed`, `--days` and `--day` choose.
- The report's averages, everything that's printed, and the exit codes.

Checked on every run: that the office as it was read has at least one of everything that its visits
need, and no visit takes two sets of a kind. The replay's proofs rely on that. The replay also stops if
it would hand out what isn't ready, take back what a visit doesn't have, or end a use before it began.
