# Reviews

The four bugs below have since been mended, and their examples are among the tests.

## 2027-01-08, at 2a8d4d9

One bug. In the examples, `--as-of` is 2024-09-13, each night's registers are one line of
`ada,s,CODES`, and the district is:

    year 2024-09-02 2025-07-18
    present /
    excused I
    unexplained N
    unrecorded -
    threshold call 4 unexplained
    school s

### Bug: undoing a join along with another correction swaps cases, and then opens a new one

A present mark is corrected on the wrong day, moved to the right day, and finally put back. After
night 1, record `2024-09-06,ada,2,call,done,`, so that only the middle spell has had its call.

| Night | Codes | Right answer | What `update` listed |
|-|-|-|-|
| 1 | `NNNN/NNNN/NNNN/` | new 1, 2 and 3 | the same |
| 2 | `NNNNNNNNN/NNNN/` | 1 merged into 2 | the same |
| 3 | `NNNN/NNNNNNNNN/` | 1 reopened, and 2 merged into 3 | nothing |
| 4 | `NNNN/NNNN/NNNN/` | 2 reopened | `new,4,ada,2024-09-07 am,2024-09-08 pm,…` |

Night 4 only undoes night 3's join, and its registers are night 1's. Rule 8 of NOTES.md says that
this opens no new case, and README.md adds that it reopens the merged one. Instead:
- The last spell, already listed as case 3, is listed as new a second time.
- The first spell is now case 2, and the middle one case 3. No row said so.
- `due` should list the first and last spells, as it did after night 1. It lists the middle one,
  which was called about, and the last. **The first, which nobody called about, has been off the
  list since night 3.**

With one more update between nights 2 and 3, on night 1's codes, the program gives all the right
answers above. So the outcome depends on whether two corrections reach the same update.

Two spells are enough: `NNNN/NNNN/`, the same call, `NNNNNNNNN/`, and then `NNNN/IIII/`. That undoes
the join, but case 1 isn't reopened, nothing is listed, and `due` is empty. Going back to
`NNNN/NNNN/` then lists the second spell as new case 3.

NOTES.md also says that a spell takes a case that stands before any other. That allows night 3, but
can't hold together with rule 8 here.

### For the owner to decide

Each of these was seen, and is allowed by README.md or NOTES.md, but could hurt a user.
1. **A call can settle a different spell after a join is partly undone.** Take `NNNN/NNNN/NNNN/`,
   `2024-09-09,ada,1,call,done,`, `NNNNNNNNNNNNNN/`, and then `NNNNNNNNN/NNNN/`. Case 1 stays merged
   into 3, though its days are now in case 2. So `due` lists case 2, and leaves off case 3, which
   nobody called about.
2. **A school that nobody updates drops out without warning.** With sample/, after only
   `update --school oakfield` to 2024-09-20, `due` doesn't have Eli. This is NOTES.md's open question.
3. **An officer may never be told of their own student's case.** After a whole-district update,
   `update --school` gives the header alone. It does too for a student who has moved in with a
   standing case. `cases` and `due` have those cases, but can't be limited to a school.
4. **A district file that's cut short can be accepted,** unlike registers and calls. A last line of
   `closed 2024-09-02..2024-09-06` cut to `closed 2024-09-02`, with no line break, opens a case for
   days when the school was shut.
5. **One call covers any later absence if the registers between are missing.** After `NNNN` and a
   `done`, 60 blank days and another `NNNN` list no change and leave nothing due.
6. **A second `done` on the day of an `again` is skipped silently** if it has the first one's note,
   as when both are empty. The family stays on `due`.
7. **A report that's lost in a pipe still saves its cases.** After `update … | (sleep 1; false)`,
   they're never listed as new again.
8. **An older `patches` beside the same `cases` is believed.** The cases since then vanish, and
   their numbers go to other students.
9. **One officer who leaves out `--as-of` stops every school from using an earlier day,** for good.

### Tried, with nothing wrong found
- All seven commands against an independent Python model, on 600 random districts for seven nights
  each. They had up to 5,000 students, years of 1 to 371 days, odd codes and notes, long names,
  CR LF, byte-order marks, pipes, `--school`, and students who moved, vanished or were reordered.
  The model checked that the changes add up to the cases, but not which case a spell takes.
- A million students in 20,000 interleaved schools, 1.5 million cases and entries, and 2,000
  students with 371 spells each, redrawn nightly. No command took 3 s.
- Seven schools' updates, six recordings and two readers at once, and 150 updates sent a kill at a
  random moment.
- Each of the casebook's files cut short, registers cut or replaced while being read, links, and
  `history` piped into `record`.
- Output that's closed, full, a socket, a terminal or a deleted file, odd time zones and options,
  and the casebook's mode and group after saves.

Not tried: a processor without AVX-512, a second user, and casebooks in the earlier formats.

## 2027-01-08, second review, at 26d5f85

Three more bugs, worst first. The code hasn't changed since the review above, and the first two
examples use its district, its `--as-of` and its one line of registers.

### Bug 1: undoing two joins in the order they were made opens a new case

Each night corrects just one mark. After night 1, record `2024-09-06,ada,2,call,done,`, which is
about the middle spell.

| Night | Codes | Right answer | What `update` listed |
|-|-|-|-|
| 1 | `NNNN/NNNN/NNNN/` | new 1, 2 and 3 | the same |
| 2 | `NNNNNNNNN/NNNN/` | 1 merged into 2 | the same |
| 3 | `NNNNNNNNNNNNNN/` | 2 merged into 3 | the same |
| 4 | `NNNN/NNNNNNNNN/` | 1 reopened | 2 reopened, with the first spell's dates |
| 5 | `NNNN/NNNN/NNNN/` | 2 reopened | `new,4,ada,2024-09-07 am,2024-09-08 pm,…` |

Night 5 only undoes a join, so by rule 8 of NOTES.md it opens no new case. Instead the last spell is
listed as new a second time. `due` should list the first and last spells, as it did after night 1.
It lists the middle and last, so **the first, which nobody called about, stays off the list.**

The harm is that of the bug above, but no update here has two corrections. So README.md's warning
about "other corrections" that come with the undoing doesn't cover it. Night 4 follows the rule that
a spell prefers the case that stood most recently, which can't hold together with rule 8 here.

### Bug 2: after an earlier join, a split never lists the running absence

No join is undone here. After night 3, record `2024-09-08,ada,2,call,done,`.

| Night | Codes | Right answer | What `update` listed |
|-|-|-|-|
| 1 | `NNNN/NNNN` | new 1 and 2 | the same |
| 2 | `NNNNNNNNN` | 1 merged into 2 | the same |
| 3 | `NNNNNNNNN--NN` | nothing | the same |
| 4 | `NNNNNNNNN//NNNN` | new 3, from 2024-09-07 pm | `reopened,1,ada,2024-09-02 am,2024-09-06 am,…` |

On night 4 a late register splits case 2's spell. README.md says that the earliest part keeps the
case, and that a later one with no case is listed as new, with no entries. Instead the running
absence becomes case 2 with no row to say so, and takes the call with it. **`due` lists the old
absence again, and leaves off the one that's still running.** Without night 1, and with the call
recorded for case 1, the program lists the running absence as new, and `due` has just that.

This is the fault that the ticket at ba2f184 asked to have mended. NOTES.md allows it, since an
earlier part that can "reopen another case does so", but README.md gives no such exception.

### Bug 3: an update can fail after saving, and README.md says to discard its only report

With a new folder, this makes the save's last rename meet a full disk:

    strace -f -o /dev/null -e inject=renameat:error=ENOSPC:when=4 tmp/main update \
      sample/district.txt sample/registers.csv --casebook tmp/book --as-of 2024-09-13

It lists Ada and Cleo as new, says "cases.next: the disk is full", and exits with 3. README.md says
"Discard the report of an update that fails, and run it again". The second run should then list
them, or else the first should say that its report has to be kept (rule 5). But the second prints
the header alone and exits with 0, so **no report that's kept ever lists them.** `cases` and `due`
do have them.

An error in one of the last syncs does the same, whether patches or the whole casebook are saved,
and so does a signal at that moment. It's rare: 500 SIGTERMs at random times never hit it.

### For the owner to decide

These were seen too, and are allowed by README.md or NOTES.md.
1. **An out-of-date register file withdraws cases.** After `////NNNN`, an update from the older
   `////` withdraws the case and empties `due`, though the child is still away. An earlier `--as-of`
   is refused for that reason, but an earlier file isn't.
2. **A move can withdraw a real absence.** `NNNN/` has a case at one school. If the student moves to
   one that was closed on 2024-09-03, it's withdrawn. With `--school`, only the new school's officer
   is told.
3. **Damage in the earlier formats can be believed.** Of 1,200 one-bit changes to a first-format
   casebook, 313 made `cases` print something else, with exit code 0. A second-format one that had
   lost `patches` listed Ada as new again, and gave her number to Ben.

### Tried, with nothing wrong found
- Which case a spell takes, against NOTES.md's order of preference and rule 7, on 100,000 random
  histories of eight nights. Also a one-mark join that's undone by the very next update, on over
  100,000 more.
- Casebooks written by builds of the three earlier formats, on 150 random districts, and then
  converted by `update` or `record`. The earlier builds refuse them afterwards.
- A build with `--no-avx512` against the usual one on those districts, and on 400,000 students.
- An error, SIGTERM or SIGKILL at each write, sync, rename and lock of `update` and `record`, from
  each format, in about 1,400 runs. The casebook was always the old one or the new one, and the next
  run left no stray file.
- Speed without `--school`, which is within 5% of the build before it for each command.
- Access control lists on the casebook's files, standard error that's full or closed, empty
  options, and years from 0000 to 9999.

Not tried: a second user, and a real power cut.
