# Notes

## Open questions
- **Should a split list the running absence when the earlier part can reopen a withdrawn case?** A
  case with none merged into it "is treated as now", so it doesn't. After `NNNN/NNNN`, `IIII/NNNN`,
  `NNNNNNNNN--NN` and `NNNNNNNNN//NNNN`, case 1 is reopened, and the running absence takes case 2
  and its call, which can keep it off `due`. That's the harm that own dates rule out after a join.
- **Is a withdrawn case still joined if others are merged into it?** The rule names only standing
  and merged ones. It's taken to be, so that when a joined spell is cleared and then restored, it
  gets back the case that it had, with all its calls. Otherwise the earlier case would reopen
  without them.

## Rules that must always hold
1. A closure neither lengthens nor breaks a spell.
2. A session that nobody recorded never counts as an absence.
3. A continuing spell never opens a second case.
4. Session totals agree exactly with a plain day-by-day count.
5. No family is missed: every spell that meets a threshold has a case, and no case is saved without
   having been listed.
6. A case is withdrawn when the registers no longer support it, and never just because its student
   was left out of the file.
7. A spell with some of a case's own dates is never listed as new while a later spell keeps that
   case.
8. Joining spells and undoing the joins, in any order, opens no new case, and gives each spell back
   its own case and calls.
9. A refused update changes no saved case.
10. A call never settles an absence that began on a later day, or another student's.
11. No update loses or changes an entry, and recording changes no case.
12. Recording a file twice is the same as recording it once.
13. Lost or damaged entries are refused, and never read as none.
14. A report for one school never has a row for another school's student.
15. An update for one school changes no case of another school's student, so their changes are still
    there to be listed.
16. A call that could be recorded before an update can still be recorded after it.

## Other rules
- The calendar overrules the register: any mark in a closed session is ignored, even a present one.
- A missing register never breaks a spell, however many there are. Only a present mark does.
- A student has one school's calendar for the whole year. If they change school, their cases are
  judged again by the new one's, and may be withdrawn.
- One wrong line refuses the whole register file. That includes an unknown code, even in a closed
  session, a student's second line, and a last line with no line break, which may have been cut
  short.
- A register file that's seen to change while it's read counts as unreadable, with exit code 2.
- Blank lines, CR LF and byte-order marks are accepted.
- A name starts with a letter or a digit, and capitals make a different name.
- `--as-of` can't be in the future. Today is taken from the machine's time zone.
- A spell that only grows, shrinks or ends isn't listed as a change. Its case goes on standing, with
  the new dates, after the student returns.
- A case carries on when its days are cleared or closed, unless a present mark separates them from
  the spell.
- A spell that gets no joined case chooses among the others that it continues. It takes one that
  stands, then one whose own dates it overlaps, then the one that stood most recently, then the one
  that ends latest, and then the lowest number. "Most recently" goes by updates, even those with the
  same `--as-of`. A standing case that isn't chosen goes with the earliest spell that overlaps it,
  or else is withdrawn.
- The latest of a spell's cases is the one whose own dates begin last, and then the one that stood
  most recently. It may be a merged one, which is then reopened.
- If a joined spell shrinks to end before its case's own dates began, that case owns just the
  session where they did. A withdrawn case keeps its own dates.
- A withdrawn case that has others merged into it goes with a spell as they do. If it isn't the
  latest there, it counts as merged, and gets no row.
- A case only goes to the earlier part of a split spell, or to the part that has its dates, if that
  part would otherwise be new. One that can carry on or reopen another case does so.
- A mark that's cleared, or dropped from the end of a line, is a correction like any other. So is a
  change to a calendar, a code or a threshold.
- A student with a standing case who isn't in the registers is named on standard error. The update
  still succeeds.
- `update` makes the casebook's folder if it's missing, even if it then refuses an input. A casebook
  refuses a year that begins on another day, and an earlier `--as-of` than its last.
- The casebook has one last `--as-of` for all schools. An update for any school moves it on, even if
  that school has no students.
- Nothing warns that a school has gone without an update.
- An update for one school gives its new cases the next numbers, and keeps none back for other
  schools. So a case's number depends on the order in which the schools are updated.
- If `update` prints to a file that its user may open, it syncs that before it saves the casebook.
  Whoever reads its report from a pipe has to keep it safe.
- An update that fails as it saves also says "keep the report" if it can't then read the casebook
  to tell whether its changes are there.
- A damaged casebook is refused, with exit code 1, and nothing is printed from it. So is one
  that lacks `cases` or `patches`, or whose `patches` were saved for another `cases`. An older
  `patches` for the same `cases` is just what a backup of both would hold, so it's believed, and
  the numbers since then may be used again. A casebook in the first format has no checksum, so its
  damage may go unnoticed.
- Updates of one casebook wait for each other, and each reads its files and today's date when its
  turn comes. After one is interrupted, the next may list its changes again, and its numbers replace
  the unsaved ones.
- A file of calls is refused if it has no header or a second one, if its last line has no line
  break, or if a field that isn't quoted has a double quote. Spaces are part of a field.
- An entry's case is a number in digits, so `06` is the same as `6`. Its date may be after the last
  update or the year's end. A tab is a control character, and so are U+007F to U+009F.
- An entry's threshold and its date needn't come from the same row of its case. A case doesn't
  inherit the thresholds or first days of those that are merged into it.
- Through a chain of merges, an entry's date is only compared with the first day of the case that
  stands at the end of it.
- `record` reads its file before it waits for the casebook, so a slow pipe holds up no update. It
  reads the cases and today's date when its turn comes.
- Every command refuses a casebook whose file of entries is missing, cut short or from another time.
  Only `record`, `history` and `due` read the entries themselves, so only they notice other damage.
- Rows follow the register file's order, except that `cases` orders students by their first case.
