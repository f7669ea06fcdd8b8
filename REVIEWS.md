# Reviews

## 2027-01-08, after `restock` (9287514)

**No bug found.** Four things that the documents allow could still hurt a user, and are listed below.

### What was tried
- 12,000 invented offices with fixed lengths, rounds, names, ranges and `--max-moves`, against a
  separately written replay. Every step's times agreed, and so did the report's wait, overtime and
  overrun, the count of moves, the "Was" column and the exit code. With names or `--max-moves`, no
  helpful shift was left.
- 2,800 more with lateness, missed visits and variable lengths, 300 of them the example's morning with
  names and ranges. None panicked, and `--max-moves 1` never gave up where one shift would have met
  the lunch limit.
- 300 days of `timeline`, added up separately, against `replay` of the same days. They agreed.
- `restock` at and past its ends, odd names, other encodings, an empty or doubled file, a link, a
  folder, bad options, and a revision piped back in as a draft.
- The example with names, rounds, 1,000 sets of each kind, a lunch limit that can't be met, and grids
  of 5 and 1. The slowest took 56 seconds (`grid 1`, `--max-moves 5`). With every booking named it took
  20 to 26 seconds on four cores, where README.md says up to 15.

### For the owner to decide
The first three use this office:

    hours 09:00-15:00
    lunch 12:00-13:00
    lunch-limit 0 100%
    grid 30
    chairs 1
    hygienists 0
    visit exam
      step look 50 dentist

1. **`revise` gives up on a lunch limit that's easy to meet, if it takes two changes and neither helps
   alone.** NOTES.md allows this. On the draft below it exits with 1 and changes nothing, though the
   afternoon is empty. With the unnamed exams at 09:00, 10:00 and 13:00 and Ito at 11:00, `replay`
   shows no waiting and the limit kept. A manager could take exit 1 to mean that a patient has to go.
   It's rare: the first batch above turned up four such drafts. In one of the example's mornings,
   `--max-moves 3` met the limit where no `--max-moves` gave up. Should the search look further?

       09:00 exam
       09:30 exam
       10:00 exam
       11:30 exam for Ito window 10:00-11:30

2. **A `#` in a name silently drops `fixed` or `window`.** README.md says that `#` starts a comment,
   and a full-width `＃` does too. So `09:00 exam for Sato#2 fixed`, beside `09:00 exam for Ito fixed`,
   comes back as `10:00 exam for Sato`, with no warning. Names can't repeat, which invites numbering
   them. It's only caught if another line is also read as `Sato`. Should a `#` inside a word be refused?
3. **A named patient can be moved for nothing.** Only a trade of times that spares a call is ruled out.
   With `13:30 exam for Ito` and `14:30 exam for Kato`, `revise` moves both, to 13:00 and 14:00. Ito's
   call gains nothing: `--max-moves 2` moves Kato alone, and also has no waiting or overtime. The
   first batch had 35 revisions where a patient could go back to their draft time with waiting,
   overrun and overtime no worse. Should such moves be undone?
4. **"Keeps the lunch limit" can be the luck of the rehearsed days.** NOTES.md says that only they
   count. The example with `--max-moves 1` keeps its 90% limit on 90.6% of them, but on 88.3% of the
   unseen days, and on 89.7% with `replay --days 100000`. The report has the 88.3% in a table, but its
   last line says "keeps" and the exit code is 0. `--template-only` shows nothing. Should it warn?

The question at the top of NOTES.md, about a round that comes before a set is sterile, is still open.
The program does what the note says.

## 2027-01-08, a second look at the same code (6298219)

**Two bugs, both in how `--max-moves` spends its moves.** Both need chance, such as a patient who's
sometimes late. Most of the first review's offices had none.

### Bugs, worst first
1. **With `--max-moves`, `revise` gives up on a lunch limit that one shift meets.** The office:

       hours 09:00-18:00
       lunch 12:00-13:00
       lunch-limit 0 80%
       grid 10
       chairs 4
       hygienists 3
       visit exam
         step look 32 dentist
       visit cleaning
         late 5% 30-45-60
         step scale 30 hygienist

   The draft:

       11:30 exam for Ito window 11:00-11:30
       11:30 cleaning for Abe
       11:30 cleaning for Kato
       11:30 cleaning for Mori

   - **Run:** `revise office.txt draft.txt --max-moves 2`
   - **Right answer:** a template that keeps the limit, and exit 0. Ito's exam always ends at 12:02.
     With Ito at 11:20 and nobody else moved, 85.1% of the days are within the limit, and
     `--max-moves 1` returns just that. NOTES.md has the draft come back "if no allowed change gets any
     closer". README.md warns that a set of moves can be missed, since they're spent a change at a
     time, but this takes one change.
   - **It did:** exit 1, "no changes were found that meet the lunch limit", and the draft unchanged, at
     0.0% of days. So allowing a second call turns a success into a failure.
   - Of seeds 1 to 10, `--max-moves 2` gives up on eight, and `--max-moves 1` on five. With `late 10%`
     and `lunch-limit 0 70%`, both give up on the default seed, though the same shift gets 72.2%.
     I built this case by hand, and the random offices below didn't show it.

2. **`--max-moves 1` can spend its move on a change that doesn't save most.** The office:

       hours 09:00-15:00
       lunch 12:00-13:00
       lunch-limit 0 100%
       grid 30
       chairs 2
       hygienists 0
       visit exam
         step look 31 dentist
       visit crown
         late 2% 60
         step fit 60 dentist

   The draft:

       09:00 exam for Abe fixed
       09:30 exam for Ito
       14:00 crown for Kato

   - **Run:** `revise office.txt draft.txt --max-moves 1 --seed 13`
   - **Right answer:** move Kato, say to 13:00. On those same days that ends 1.3 minutes of overtime a
     day, which is 3.8 at the default weight. Moving Ito saves 1.0. NOTES.md says that "the change that
     saves most for each booking that it moves goes first", and only one move is allowed.
   - **It did:** move Ito to 10:00, and leave all of the overtime, with exit 0.
   - That happens on 7 of seeds 1 to 100, and on 26 with `late 1% 60`.
   - The example misses its best move too, on 2 of seeds 1 to 12. With `--seed 7` it moves the 12:30
     checkup to 12:20, for a score of about 257.5 a day. Moving an 11:00 filling to 16:50 also keeps
     the limit, and scores 252.5.

### For the owner to decide
5. **A revision with no limit on moves can be much worse than one with a limit.** README.md says that
   the template is "not always the best". Take the example's office with `hours 10:30-16:30` and
   `grid 30`. Book checkups at 10:30, 10:30, 11:00, 11:30, 12:00 and 15:00, a root-canal at 10:30, and
   extractions at 11:00, 12:00 and 15:30. `revise` moves five, and has overtime on 96.3% of days. With
   `--max-moves 5` it's 2.4%, with the same wait and half the score. Of 259 drafts, seven scored over a
   tenth worse when more moves were allowed. An eighth gave up with no limit, but not with five moves.
   Should the search try more than one start?

The first review's four questions, and the one at the top of NOTES.md, are still open.

### What was tried
- Every single shift, by `replay`, against `--max-moves 1`: on the example with 12 seeds, and on 259
  drafts for its office with shorter hours. Those were also revised with 2, 3, 5 and unlimited moves.
- About 18,000 small offices with a crowded morning, and 120 more built around bug 1, looking for an
  exit 1 where one shift would do. Only the 120 showed it, in 32 cases. None panicked.
- A revision revised again with other seeds and `--max-moves 3`. Nobody was moved to fit chance.
- The same run repeated, and on one, two and four cores, gave the same output. 48 pairs of `--seed` and
  `--day` gave 48 different days. The extreme seeds work.
- Names with variation selectors, rare kanji, half-width kana, joiners and combining marks, and ranges
  with Japanese dashes. Each was read as NOTES.md says, or refused with its line.
- A full disk and a closed output (exit 3), `-` as a file, and the two files in the wrong order (exit 2).
- Nobody coming, everyone `fixed`, `restock 1440`, and twice the example with 0, 2 and unlimited moves.
  The last took 99 seconds on four cores, where README.md says most of a minute.
