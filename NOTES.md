# Notes

## Open questions about the spec
- **What is the lunch limit?** The spec doesn't say. Here the manager gives some minutes and a share
  of days: "on at least 90% of days, the last morning patient leaves at most 10 minutes into lunch".
  It is judged on the rehearsed days. A share of 100% makes it hold on every one of them.
- **What if the draft already breaks it?** The search then first works toward the limit, even if
  that adds waiting. If it never gets there, every change is rejected, the draft is printed as it
  was, and the command exits with 1.
- **How does waiting compare with finishing late?** The manager chooses, with `overtime-weight`.
- **Is the sterilizer itself scarce?** It's taken not to be. Each set is back a fixed time after its
  use, however many others are being sterilized.

## Rules that must always hold
1. No person, chair or instrument set serves two visits at once.
2. A used set always finishes sterilizing before it's used again.
3. The revised template has exactly the visits of my draft.
4. Every booking is on the booking grid, in opening hours and outside lunch.
5. A change that breaks the lunch limit is rejected: I get a template that keeps it, or my own draft.
6. If my draft keeps the lunch limit, the revision is never worse than it on the same days.
7. Every patient who comes gets every step of their visit, and each minute they wait has one cause.
