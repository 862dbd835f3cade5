# Notes

## Open questions
- **Does a missing register break a spell?** SPEC.md says only that it's kept separate and is never
  an absence. Here it doesn't break one: only a present mark does. Otherwise a child whose afternoon
  register is never taken could be away for weeks without a case, and one missing register in a long
  absence would open a second case. The cost is that absences on either side of a long run of
  missing registers make one spell. Each spell shows how many unrecorded sessions it crosses.
- **Is it the same spell if none of its recorded absences is left?** Here it is, unless the
  registers now have a present mark between the two. So a case carries on when its days are cleared
  or declared closed and the child is still away. If a spell could continue several cases, it takes
  one that stands, then one whose dates it overlaps, and then the latest. Of the others, those that
  it overlaps are merged, and the rest are withdrawn.
- **What about a student who changes school?** A student has one line, and so one calendar for the
  whole year. Their cases follow them, but are judged again by the new school's calendar. So a case
  is withdrawn if the new school was closed on its days. Keeping it would need the date of the move.
- **May a case's number ever go to another student?** It does if an update lists its changes and
  then can't save them, or if an older `patches` is restored. Nor is a case that was lost in that
  way ever listed as withdrawn. Ruling that out would need a record of each report, kept apart from
  the casebook.

## Rules that must always hold
1. A closure neither lengthens nor breaks a spell.
2. A session that nobody recorded never counts as an absence.
3. A continuing spell never opens a second case.
4. Session totals agree exactly with a plain day-by-day count.
5. No family is missed: every spell that meets a threshold has a case, and no case is saved without
   having been listed.
6. A case is withdrawn when the registers no longer support it, and never just because its student
   was left out of the file.
7. A spell with some of a case's dates is never listed as new while a later spell keeps that case.
8. Undoing a join opens no new case.
9. A refused update changes no saved case.

## Other rules
- The calendar overrules the register: any mark in a closed session is ignored, even a present one.
- One wrong line refuses the whole register file. That includes an unknown code, even in a closed
  session, a student's second line, and a last line with no line break, which may have been cut short.
- A register file that's seen to change while it's read counts as unreadable, with exit code 2.
- Blank lines, CR LF and byte-order marks are accepted.
- A name starts with a letter or a digit, and capitals make a different name.
- `--as-of` can't be in the future. Today is taken from the machine's time zone.
- A spell that only grows, shrinks or ends isn't listed as a change. Its case goes on standing, with
  the new dates, after the student returns.
- A case only goes to the earlier part of a split spell, or to the part that has its dates, if that
  part would otherwise be new. One that can carry on or reopen another case does so.
- A mark that's cleared, or dropped from the end of a line, is a correction like any other. So is a
  change to a calendar, a code or a threshold.
- A student with a standing case who isn't in the registers is named on standard error. The update
  still succeeds.
- `update` makes the casebook's folder if it's missing, even if it then refuses an input. A casebook
  refuses a year that begins on another day, and an earlier `--as-of` than its last.
- If `update` prints to a file that its user may open, it syncs that before it saves the casebook.
  Whoever reads its report from a pipe has to keep it safe.
- A damaged casebook is refused, with exit code 1, and nothing is printed from it. So is one
  that lacks `cases` or `patches`, or whose `patches` were saved for another `cases`. An older
  `patches` for the same `cases` is just what a backup of both would hold, so it's believed. A
  casebook in the first format has no checksum, so its damage may go unnoticed.
- Updates of one casebook wait for each other, and each reads its files and today's date when its
  turn comes. After one is interrupted, the next may list its changes again, and its numbers replace
  the unsaved ones.
- Rows follow the register file's order, except that `cases` orders students by their first case.
