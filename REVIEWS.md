# Reviews

## 2027-01-08, at 2a8d4d9

One bug. In the examples, `--as-of` is 2024-09-13, each night's registers are one line of
`ada,s,CODES`, and the district is:

    year 2024-09-02 2025-07-18
    present /
    excused I
    unexplained N
    unrecorded -
    threshold call 4 unexplained
    school s

### Bug: undoing a join along with another correction swaps cases, and then opens a new one

A present mark is corrected on the wrong day, moved to the right day, and finally put back. After
night 1, record `2024-09-06,ada,2,call,done,`, so that only the middle spell has had its call.

| Night | Codes | Right answer | What `update` listed |
|-|-|-|-|
| 1 | `NNNN/NNNN/NNNN/` | new 1, 2 and 3 | the same |
| 2 | `NNNNNNNNN/NNNN/` | 1 merged into 2 | the same |
| 3 | `NNNN/NNNNNNNNN/` | 1 reopened, and 2 merged into 3 | nothing |
| 4 | `NNNN/NNNN/NNNN/` | 2 reopened | `new,4,ada,2024-09-07 am,2024-09-08 pm,…` |

Night 4 only undoes night 3's join, and its registers are night 1's. Rule 8 of NOTES.md says that
this opens no new case, and README.md adds that it reopens the merged one. Instead:
- The last spell, already listed as case 3, is listed as new a second time.
- The first spell is now case 2, and the middle one case 3. No row said so.
- `due` should list the first and last spells, as it did after night 1. It lists the middle one,
  which was called about, and the last. **The first, which nobody called about, has been off the
  list since night 3.**

With one more update between nights 2 and 3, on night 1's codes, the program gives all the right
answers above. So the outcome depends on whether two corrections reach the same update.

Two spells are enough: `NNNN/NNNN/`, the same call, `NNNNNNNNN/`, and then `NNNN/IIII/`. That undoes
the join, but case 1 isn't reopened, nothing is listed, and `due` is empty. Going back to
`NNNN/NNNN/` then lists the second spell as new case 3.

NOTES.md also says that a spell takes a case that stands before any other. That allows night 3, but
can't hold together with rule 8 here.

### For the owner to decide

Each of these was seen, and is allowed by README.md or NOTES.md, but could hurt a user.
1. **A call can settle a different spell after a join is partly undone.** Take `NNNN/NNNN/NNNN/`,
   `2024-09-09,ada,1,call,done,`, `NNNNNNNNNNNNNN/`, and then `NNNNNNNNN/NNNN/`. Case 1 stays merged
   into 3, though its days are now in case 2. So `due` lists case 2, and leaves off case 3, which
   nobody called about.
2. **A school that nobody updates drops out without warning.** With sample/, after only
   `update --school oakfield` to 2024-09-20, `due` doesn't have Eli. This is NOTES.md's open question.
3. **An officer may never be told of their own student's case.** After a whole-district update,
   `update --school` gives the header alone. It does too for a student who has moved in with a
   standing case. `cases` and `due` have those cases, but can't be limited to a school.
4. **A district file that's cut short can be accepted,** unlike registers and calls. A last line of
   `closed 2024-09-02..2024-09-06` cut to `closed 2024-09-02`, with no line break, opens a case for
   days when the school was shut.
5. **One call covers any later absence if the registers between are missing.** After `NNNN` and a
   `done`, 60 blank days and another `NNNN` list no change and leave nothing due.
6. **A second `done` on the day of an `again` is skipped silently** if it has the first one's note,
   as when both are empty. The family stays on `due`.
7. **A report that's lost in a pipe still saves its cases.** After `update … | (sleep 1; false)`,
   they're never listed as new again.
8. **An older `patches` beside the same `cases` is believed.** The cases since then vanish, and
   their numbers go to other students.
9. **One officer who leaves out `--as-of` stops every school from using an earlier day,** for good.

### Tried, with nothing wrong found
- All seven commands against an independent Python model, on 600 random districts for seven nights
  each. They had up to 5,000 students, years of 1 to 371 days, odd codes and notes, long names,
  CR LF, byte-order marks, pipes, `--school`, and students who moved, vanished or were reordered.
  The model checked that the changes add up to the cases, but not which case a spell takes.
- A million students in 20,000 interleaved schools, 1.5 million cases and entries, and 2,000
  students with 371 spells each, redrawn nightly. No command took 3 s.
- Seven schools' updates, six recordings and two readers at once, and 150 updates sent a kill at a
  random moment.
- Each of the casebook's files cut short, registers cut or replaced while being read, links, and
  `history` piped into `record`.
- Output that's closed, full, a socket, a terminal or a deleted file, odd time zones and options,
  and the casebook's mode and group after saves.

Not tried: a processor without AVX-512, a second user, and casebooks in the earlier formats.
