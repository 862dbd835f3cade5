# Notes

## Open questions
- **Which case should reopen when a join is undone, if the earlier part has had several?** The
  casebook doesn't say which was merged last, so the part takes one as any spell does, and a tie
  goes to the lowest number. Where 2 sessions meet a threshold, nights of `NN/NN/NN`, `NNNNN/NN`,
  `NN////NN`, `NNNNNNNN` and `NN////NN` merge case 2 into 3, and then reopen case 1. No new case
  opens. Reopening case 2 would need the casebook to record its merges.

## Rules that must always hold
1. A closure neither lengthens nor breaks a spell.
2. A session that nobody recorded never counts as an absence.
3. A continuing spell never opens a second case.
4. Session totals agree exactly with a plain day-by-day count.
5. No family is missed: every spell that meets a threshold has a case, and no case is saved without
   having been listed.
6. A case is withdrawn when the registers no longer support it, and never just because its student
   was left out of the file.
7. A spell with some of a case's dates is never listed as new while a later spell keeps that case.
8. Undoing a join opens no new case.
9. A refused update changes no saved case.

## Other rules
- The calendar overrules the register: any mark in a closed session is ignored, even a present one.
- A missing register never breaks a spell, however many there are. Only a present mark does.
- A student has one school's calendar for the whole year. If they change school, their cases are
  judged again by the new one's, and may be withdrawn.
- One wrong line refuses the whole register file. That includes an unknown code, even in a closed
  session, a student's second line, and a last line with no line break, which may have been cut short.
- A register file that's seen to change while it's read counts as unreadable, with exit code 2.
- Blank lines, CR LF and byte-order marks are accepted.
- A name starts with a letter or a digit, and capitals make a different name.
- `--as-of` can't be in the future. Today is taken from the machine's time zone.
- A spell that only grows, shrinks or ends isn't listed as a change. Its case goes on standing, with
  the new dates, after the student returns.
- A case carries on when its days are cleared or closed, unless a present mark separates them from
  the spell.
- If a spell could continue several cases, it takes one that stands, then one whose dates it
  overlaps, and then the latest. Of the others, those that it overlaps are merged, and the rest are
  withdrawn.
- A case only goes to the earlier part of a split spell, or to the part that has its dates, if that
  part would otherwise be new. One that can carry on or reopen another case does so.
- A mark that's cleared, or dropped from the end of a line, is a correction like any other. So is a
  change to a calendar, a code or a threshold.
- A student with a standing case who isn't in the registers is named on standard error. The update
  still succeeds.
- `update` makes the casebook's folder if it's missing, even if it then refuses an input. A casebook
  refuses a year that begins on another day, and an earlier `--as-of` than its last.
- If `update` prints to a file that its user may open, it syncs that before it saves the casebook.
  Whoever reads its report from a pipe has to keep it safe.
- A damaged casebook is refused, with exit code 1, and nothing is printed from it. So is one
  that lacks `cases` or `patches`, or whose `patches` were saved for another `cases`. An older
  `patches` for the same `cases` is just what a backup of both would hold, so it's believed, and
  the numbers since then may be used again. A casebook in the first format has no checksum, so its
  damage may go unnoticed.
- Updates of one casebook wait for each other, and each reads its files and today's date when its
  turn comes. After one is interrupted, the next may list its changes again, and its numbers replace
  the unsaved ones.
- Rows follow the register file's order, except that `cases` orders students by their first case.
