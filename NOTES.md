# Notes

## Open questions
- **Does a missing register break a spell?** SPEC.md says only that it's kept separate and is never
  an absence. Here it doesn't break one: only a present mark does. Otherwise a child whose afternoon
  register is never taken could be away for weeks without a case, and one missing register in a long
  absence would open a second case. The cost is that absences on either side of a long run of
  missing registers make one spell. Each spell shows how many unrecorded sessions it crosses.
- **What about a student who changes school?** A student has one line, and so one calendar for the
  whole year. Their cases follow them, but are judged again by the new school's calendar.

## Rules that must always hold
1. A closure neither lengthens nor breaks a spell.
2. A session that nobody recorded never counts as an absence.
3. A continuing spell never opens a second case.
4. Session totals agree exactly with a plain day-by-day count.
5. No family is missed: every spell that meets a threshold has a case, and no case is saved without
   having been listed.
6. A case is withdrawn when the registers no longer support it, and never just because its student
   was left out of the file.
