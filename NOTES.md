# Notes

## Rules that must always hold
1. A closure neither lengthens nor breaks a spell.
2. A session that nobody recorded never counts as an absence.
3. A continuing spell never opens a second case.
4. Session totals agree exactly with a plain day-by-day count.
5. No family is missed: every spell that meets a threshold has a case, and no case is saved without
   having been listed.
6. A case is withdrawn when the registers no longer support it, and never just because its student
   is missing from the file.
7. A spell with some of a case's own dates is never listed as new while a later spell keeps that
   case.
8. Joining spells and undoing the joins, in any order, opens no new case, and gives each spell back
   its own case and calls.
9. A refused update changes no saved case.
10. A call never settles an absence that began on a later day, or another student's.
11. No update loses or changes an entry, and recording changes no case.
12. Recording a file twice is the same as recording it once.
13. Lost or damaged entries are refused, and never read as none.
14. A run for one school never prints a row for another school's student, or changes their cases, so
    their changes are still there to be listed.
15. A call that could be recorded before an update can still be recorded after it.

## Other rules
These are the ones that neither SPEC.md nor README.md gives.

### Inputs
- Blank lines, CR LF and byte-order marks are accepted.
- A name starts with a letter or a digit, and capitals make a different name.
- Today is taken from the machine's time zone, and a later `--as-of` is refused.
- One wrong line refuses the whole register file. That includes an unknown code, even in a closed
  session, a student's second line, and a last line with no line break, which may have been cut
  short. A file that's seen to change while it's read counts as unreadable, with exit code 2.
- A file of calls is refused if it has no header or a second one, or if a field that isn't quoted
  has a double quote. Spaces are part of a field. A tab is a control character, and so are U+007F to
  U+009F.

### Cases
- A mark that's cleared, or dropped from the end of a line, is a correction like any other. So is a
  change to a calendar, a code or a threshold. So is a change of school, since a student is judged
  by one school's calendar for the whole year, and it may withdraw their cases.
- A spell that only grows, shrinks or ends isn't listed as a change. Its case goes on standing, with
  the new dates, after the student returns.
- A spell's case is chosen in these steps:
  1. Each joined case goes with its spell, as README.md says.
  2. A spell that gets none chooses among the cases that it continues and that aren't joined, even
     if their days have been cleared or closed. It takes one that stands, then one whose own dates
     it overlaps, then the one that stood most recently, then the one that ends latest, and then the
     lowest number. "Most recently" goes by updates, even those with the same `--as-of`. Later
     spells choose first, and a case only passes to the earlier part of a split, or to the part that
     has its dates, if that part would otherwise get none.
  3. A standing case that isn't joined or chosen goes with the earliest spell that overlaps it.
  4. A spell that chose none carries on as the latest case that goes with it, which is reopened if
     it didn't stand. That's the one whose own dates begin last, and then the one that stood most
     recently.
  5. A spell that still has none chooses, as in step 2, among the joined cases that got no spell.
     Failing that, it's new.
  6. A spell's other cases are merged into the one that it has, with no row for any that was already
     withdrawn or merged. A standing case that's left with no spell is withdrawn.
- If a joined spell shrinks to end before its case's own dates began, that case owns just the
  session where they did. A withdrawn case keeps its own dates.
- An update for one school gives its new cases the next numbers, and keeps none back for other
  schools. So a case's number depends on the order in which the schools are updated.
- Rows follow the register file's order, except that `cases` orders students by their first case.

### Calls
- An entry's case is a number in digits, so `06` is the same as `6`. Its date may be after the last
  update or the year's end.
- An entry's threshold and its date needn't come from the same row of its case. A case doesn't
  inherit the thresholds or first days of those that are merged into it.
- Through a chain of merges, an entry's date is only compared with the first day of the case that
  stands at the end of it.
- `record` reads its file before it waits for the casebook, so a slow pipe holds up no update.

### The casebook
- `update` makes the casebook's folder if it's missing, even if it then refuses an input.
- A casebook refuses a year that begins on another day, and an earlier `--as-of` than its last. All
  schools share that date, and an update for any of them moves it on, even if it has no students.
- An update saves its cases once their report is in a pipe, so whoever reads that has to keep it
  safe. One that fails as it saves also says "keep the report" if it can't then read the casebook to
  tell whether its changes are there.
- An older `patches` for the same `cases` is just what a backup of both would hold, so it's
  believed, and the numbers since then may be used again.
