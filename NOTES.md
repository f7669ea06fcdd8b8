# Notes

[README.md](README.md) explains the words that these rules use, such as score, shift and trade.

## Rules that must always hold
1. No person, chair or instrument set serves two visits at once.
2. A used set always finishes sterilizing before it's used again.
3. The revised template has exactly the visits of my draft.
4. Every booking is on the booking grid, in opening hours and outside lunch.
5. A change that breaks the lunch limit is rejected: I get a template that keeps it, or my own draft.
6. If my draft keeps the lunch limit, the revision is never worse than it on the same days.
7. Every patient who comes gets every step of their visit, and each minute they wait has one cause.
8. Each named patient appears once in the revision, with their own type of visit, at a time that their
   line allows.
9. No more bookings are moved than `--max-moves` allows, and the report's count is the true one.
10. A used set of a kind with `restock` comes back only on one of its rounds.
11. `revise` never gives up where one allowed shift of my draft would keep the lunch limit, unless
    `--max-moves` is 0.
12. With `--max-moves` of 1 or more, no single allowed shift of my draft that keeps the lunch limit beats
    the revision's score by a tenth of a minute a day or more, on all the rehearsed days.
13. No named patient stays moved if putting them alone back at their draft time would keep the lunch
    limit, and add nothing to the score or to patients' total time in lunch and after closing.

## Other rules

### The files
- A line, and any comment on it, ends at LF, CR, CR LF or any of Unicode's other line ends.
- Full-width digits, signs and spaces are read as the ordinary ones, and so is any other variant form
  (Unicode's NFKC) that README.md doesn't refuse. So a visit called 根管治療① is read and printed as
  根管治療1, a step called N₂O as N2O, and a length of `5②` as 52. A patient's name keeps its spelling,
  but is compared and ordered in that form too: ｻﾄｳ and サトウ are one patient, while Ito and ito are
  two. Only a patient's name may have an accent that stands alone inside it, as O´Brien does.
- A range's ends run from 00:00 to 24:00.
- An empty draft is refused.

### A rehearsed day
- Lengths follow a triangular distribution that peaks at the usual length.
- Patients never come early, and are seen however late they come, even in lunch or after closing.
- A patient is seated when a chair and all of the visit's sets are ready together, staff or no staff.
- Whatever comes free goes to the earliest booking that can use it at once. Nothing is held back for
  a patient who can't start yet. At one booked time, the type that's first in the office's file wins.
  Within a type, unnamed bookings go first, and then names in code point order. Names change no figure
  in `replay` or `timeline`.
- Hygienists are interchangeable, and may change between steps. Sterilizing and wiping need no staff.
- The dentist walks to the day's first chair too. For a `both` step, the hygienist waits meanwhile.
  A new patient in the chair that the dentist last worked at takes no walk.
- Each day starts with every set sterile and on the shelf. A visit has one set of each kind that it
  names, until the end of the last step that names it. Sterilizing starts then, and the sterilizer is
  never full.
- Each kind with `restock` has its own rounds. They go on through lunch and after closing, need no staff,
  and bring back any number of sets, which can be used in that same minute. A set whose sterilizing ends
  on the minute of a round makes it. One whose last step ends on that minute misses it, even with
  `sterilize 0`. So with `sterilize 10 restock 60` and opening at 09:00, a set that's used until 09:50 is
  back at 10:00, and one that's used until 09:51 at 11:00.
- A wait runs from arrival, in the lobby or in the chair, so a patient's own lateness isn't waiting. Each
  minute is put down to the first thing that's lacking: a chair before a set, and the dentist before a
  hygienist. That's the immediate cause, so a slow dentist can show up as full chairs. Waiting for a
  round is waiting for a sterile set.

### The search
- A draft that breaks the lunch limit is mended first, at any price in waiting and overtime. But nobody
  is forced past lunch if the search gets stuck.
- Within the lunch limit, a change is kept if it saves a tenth of a minute a day. If it costs nothing,
  it may instead save that much of patients' time in lunch or after closing.
- A visit may be moved anywhere that its line allows, even across lunch. With no names and no
  `--max-moves`, one shift goes 1, 2, 4, 8 or more slots, or to the first slot after lunch if those all
  miss the afternoon. With either, every slot counts, even for a booking with no ranges. So adding a name
  or `--max-moves` can change the revision, even if it rules nothing out.
- Under `--max-moves`, changes are ranked by what they save for each booking that they move. A move is
  taken back if it's found to do more good elsewhere.
- Where rule 11 or 12 calls for it, the search starts again from the draft's best single shift, or the
  shortest in a tie.
- Under rule 13, the time in lunch and the time after closing are added up as one total. If either of
  two patients could go back, the earlier in the draft does.

### What's printed
- A named booking is moved if it's away from its own draft time. Unnamed ones of a type are matched
  among themselves: as many as possible are unmoved, and the rest are paired in order. A swap is two moves.
- "Kept" counts changes, so it can differ from "Bookings moved". Putting a patient back under rule 13 is
  a kept change. Taking a move back and spending it again is one change, kept or rejected. A change that's
  rejected for breaking the lunch limit is counted once, however often it's tried. If the search starts
  again, so do both counts, with that first shift as one kept. If it gives up, the changes that it had
  made are the ones that count as rejected.
- Percentages in a report are rounded down, so a missed lunch limit never looks met.
- Times after midnight print as 24:30 and so on.
- `--template-only` leaves out the draft's comments.
