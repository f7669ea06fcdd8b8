# Reviews

## 2027-01-08, after `restock` (9287514)

**No bug found.** Four things that the documents allow could still hurt a user, and are listed below.

### What was tried
- 12,000 invented offices with fixed lengths, rounds, names, ranges and `--max-moves`, against a
  separately written replay. Every step's times agreed, and so did the report's wait, overtime and
  overrun, the count of moves, the "Was" column and the exit code. With names or `--max-moves`, no
  helpful shift was left.
- 2,800 more with lateness, missed visits and variable lengths, 300 of them the example's morning with
  names and ranges. None panicked, and `--max-moves 1` never gave up where one shift would have met
  the lunch limit.
- 300 days of `timeline`, added up separately, against `replay` of the same days. They agreed.
- `restock` at and past its ends, odd names, other encodings, an empty or doubled file, a link, a
  folder, bad options, and a revision piped back in as a draft.
- The example with names, rounds, 1,000 sets of each kind, a lunch limit that can't be met, and grids
  of 5 and 1. The slowest took 56 seconds (`grid 1`, `--max-moves 5`). With every booking named it took
  20 to 26 seconds on four cores, where README.md says up to 15.

### For the owner to decide
The first three use this office:

    hours 09:00-15:00
    lunch 12:00-13:00
    lunch-limit 0 100%
    grid 30
    chairs 1
    hygienists 0
    visit exam
      step look 50 dentist

1. **`revise` gives up on a lunch limit that's easy to meet, if it takes two changes and neither helps
   alone.** NOTES.md allows this. On the draft below it exits with 1 and changes nothing, though the
   afternoon is empty. With the unnamed exams at 09:00, 10:00 and 13:00 and Ito at 11:00, `replay`
   shows no waiting and the limit kept. A manager could take exit 1 to mean that a patient has to go.
   It's rare: the first batch above turned up four such drafts. In one of the example's mornings,
   `--max-moves 3` met the limit where no `--max-moves` gave up. Should the search look further?

       09:00 exam
       09:30 exam
       10:00 exam
       11:30 exam for Ito window 10:00-11:30

2. **A `#` in a name silently drops `fixed` or `window`.** README.md says that `#` starts a comment,
   and a full-width `＃` does too. So `09:00 exam for Sato#2 fixed`, beside `09:00 exam for Ito fixed`,
   comes back as `10:00 exam for Sato`, with no warning. Names can't repeat, which invites numbering
   them. It's only caught if another line is also read as `Sato`. Should a `#` inside a word be refused?
3. **A named patient can be moved for nothing.** Only a trade of times that spares a call is ruled out.
   With `13:30 exam for Ito` and `14:30 exam for Kato`, `revise` moves both, to 13:00 and 14:00. Ito's
   call gains nothing: `--max-moves 2` moves Kato alone, and also has no waiting or overtime. The
   first batch had 35 revisions where a patient could go back to their draft time with waiting,
   overrun and overtime no worse. Should such moves be undone?
4. **"Keeps the lunch limit" can be the luck of the rehearsed days.** NOTES.md says that only they
   count. The example with `--max-moves 1` keeps its 90% limit on 90.6% of them, but on 88.3% of the
   unseen days, and on 89.7% with `replay --days 100000`. The report has the 88.3% in a table, but its
   last line says "keeps" and the exit code is 0. `--template-only` shows nothing. Should it warn?

The question at the top of NOTES.md, about a round that comes before a set is sterile, is still open.
The program does what the note says.
