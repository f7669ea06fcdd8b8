# Notes

## Open questions about the spec
- **What is the lunch limit?** The spec doesn't say. Here the manager gives some minutes and a share
  of days: "on at least 90% of days, the last morning patient leaves at most 10 minutes into lunch".
  It is judged on the rehearsed days. A share of 100% makes it hold on every one of them.
- **Should the limit hold on other days too?** A revision is fitted to the rehearsed days, so it can
  be said to keep the limit, with exit code 0, and fall short on the days that the search didn't see.
  The example at 100% gets 99.7% on those. The alternative is to ask for both, or for a margin.
- **What if the draft already breaks it?** The search then first works toward the limit, even if
  that adds both waiting and overtime. There's no cap on that price, so an overfull morning can be
  piled into the afternoon. If no single change gets any closer, every change is rejected, the draft
  is printed as it was, and the command exits with 1. Booking everyone after lunch would always keep
  the limit, and isn't forced. The alternatives are to force it, or to give up above some price.
- **How does waiting compare with finishing late?** The manager chooses, with `overtime-weight`.
- **Is the sterilizer itself scarce?** It's taken not to be. Each set is back a fixed time after its
  use, however many others are being sterilized. Each day starts with every set sterile, even if
  the sterilizing time is longer than the night.

## Rules that must always hold
1. No person, chair or instrument set serves two visits at once.
2. A used set always finishes sterilizing before it's used again.
3. The revised template has exactly the visits of my draft.
4. Every booking is on the booking grid, in opening hours and outside lunch.
5. A change that breaks the lunch limit is rejected: I get a template that keeps it, or my own draft.
6. If my draft keeps the lunch limit, the revision is never worse than it on the same days.
7. Every patient who comes gets every step of their visit, and each minute they wait has one cause.

## Other rules
- Patients never come early, and are seen however late they come, even in lunch or after closing.
- A patient is seated when a chair and all of the visit's sets are ready together, staff or no staff.
- A visit has one set of each kind that it names, until the end of the last step that names it.
- Whatever comes free goes to the earliest booking that can use it at once. Nothing is held back for
  a patient who can't start yet. At one booked time, the type that's first in the office's file wins.
- Hygienists are interchangeable, and may change between steps. Sterilizing and wiping need no staff.
- The dentist walks to the day's first chair too. For a `both` step, the hygienist waits meanwhile.
  A new patient in the chair that the dentist last worked at takes no walk.
- Lengths follow a triangular distribution that peaks at the usual length.
- A wait runs from arrival, in the lobby or in the chair. A patient's own lateness isn't waiting.
- A minute of waiting is put down to the first thing that's lacking: a chair before a set, and the
  dentist before a hygienist. That's the immediate cause, so a slow dentist can show up as full chairs.
- A morning patient is one who's booked before lunch. Times after midnight print as 24:30 and so on.
- A visit may be moved anywhere in the day, even across lunch. One shift goes 1, 2, 4, 8 or more
  slots, or to the first slot after lunch if those all miss the afternoon.
- Within the lunch limit, a change is kept if it saves a tenth of a minute a day. If it costs nothing,
  it may instead save that much of patients' time in lunch or after closing.
- A change that's rejected for breaking the lunch limit is counted once, however often it's tried.
- Percentages in a report are rounded down, so a missed lunch limit never looks met.
- Full-width digits, signs and spaces are read as the ordinary ones, and so is any other variant form
  (Unicode's NFKC), in names and numbers alike. So 根管治療① is read and printed as 根管治療1.
- An empty draft is refused. `--template-only` leaves out the draft's comments.
- A line, and any comment on it, ends at LF, CR, CR LF or any of Unicode's other line ends.
