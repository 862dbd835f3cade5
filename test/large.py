#!/usr/bin/env python3
"""Runs the built program, $PROGRAM, on a large made-up district's whole year, and compares its
reports with a plain day-by-day count. Unlike the other tests, this uses real vector instructions.

It writes its files in the current folder. An argument sets the number of students.
"""
import os
import random
import subprocess
import sys
import time
from datetime import date, timedelta

STUDENTS = int(sys.argv[1]) if len(sys.argv) > 1 else 100_000
DISTINCT_YEARS = 2_000  # Students share these, or counting them here would take minutes.
DAYS = [date(2023, 8, 28) + timedelta(n) for n in range(53 * 7)]
SESSIONS = [(day, half) for day in DAYS for half in ("am", "pm")]
CODES = {"present": "/\\L~", "excused": "IMc,", "unexplained": "NO0", "unrecorded": "-#"}
MARK_OF = {code: mark for mark, codes in CODES.items() for code in codes}

rng = random.Random(1)


def made_up_closures():
    closed = set(rng.sample(SESSIONS, 8))
    for start in rng.sample(range(len(SESSIONS)), 8):
        closed.update(SESSIONS[start:start + rng.randrange(10, 40)])
    return closed


def made_up_codes():
    codes = ""
    while len(codes) < len(SESSIONS):
        mark = rng.choices(list(CODES), [10, 4, 1, 1])[0]
        mean_length = 30 if mark == "present" else 4
        codes += "".join(rng.choices(CODES[mark], k=1 + int(rng.expovariate(1 / mean_length))))
    return codes[:len(SESSIONS)]


def open_marks(school, codes):
    return [
        (f"{day} {half}", MARK_OF[code])
        for (day, half), code in zip(SESSIONS, codes)
        if day.weekday() < 5 and (day, half) not in closures[school]
    ]


def totals_rows(marked):
    marks = [mark for _, mark in marked]
    return [",".join(map(str, [len(marks), *map(marks.count, CODES)]))]


def spell_rows(marked):
    absences = []
    for index, (session, mark) in enumerate(marked + [("", "present")]):
        if mark in ("excused", "unexplained"):
            absences.append(index)
        elif mark == "present" and absences:
            sessions, marks = zip(*marked[absences[0]:absences[-1] + 1])
            counts = ",".join(str(marks.count(m)) for m in ("excused", "unexplained", "unrecorded"))
            met = ["call"] * (marks.count("unexplained") >= 6) + ["welfare"] * (len(absences) >= 20)
            if met:
                yield f"{sessions[0]},{sessions[-1]},{counts},{session},{' '.join(met)}"
            absences = []


def for_every_student(rows_by_year):
    return (f"s{n},{row}" for n in range(STUDENTS) for row in rows_by_year[n % DISTINCT_YEARS])


def write_lines(path, lines):
    with open(path, "w") as file:
        file.writelines(line + "\n" for line in lines)


def district_lines():
    yield f"year {DAYS[0]} {DAYS[-1]}"
    yield from (f"{mark} {' '.join(codes)}" for mark, codes in CODES.items())
    yield from ("threshold call 6 unexplained", "threshold welfare 20 absent")
    yield from ("closed sat", "closed sun")
    for school, closed in closures.items():
        yield f"school {school}"
        yield from (f"closed {day} {half}" for day, half in sorted(closed))


def expect_rows(command, expected):
    start = time.monotonic()
    output = subprocess.check_output([os.environ["PROGRAM"], *command.split()])
    seconds = time.monotonic() - start
    rows = output.decode().splitlines()[1:]
    print(f"{command}: {len(rows)} rows in {seconds:.2f} s")
    expected = list(expected)
    for row, expected_row in zip(rows, expected):
        assert row == expected_row, f"got {row}, but expected {expected_row}"
    assert len(rows) == len(expected), f"expected {len(expected)} rows"


closures = {f"school{n}": made_up_closures() for n in range(200)}
years = [(rng.choice(list(closures)), made_up_codes()) for _ in range(DISTINCT_YEARS)]
write_lines("district", district_lines())
write_lines("registers", for_every_student([[f"{school},{codes}"] for school, codes in years]))

marked_years = [open_marks(school, codes) for school, codes in years]
spells = list(for_every_student([list(spell_rows(marked)) for marked in marked_years]))
assert spells

totals = list(for_every_student(list(map(totals_rows, marked_years))))
expect_rows("totals district registers", totals)
expect_rows("find district registers", spells)

cases = [f"{number},{spell}" for number, spell in enumerate(spells, start=1)]
expect_rows("update district registers --casebook book", (f"new,{case}" for case in cases))
expect_rows("update district registers --casebook book", [])
expect_rows("cases --casebook book", cases)

all_present = "/" * len(SESSIONS)
write_lines("corrected", for_every_student([[f"{school},{all_present}"] for school, _ in years]))
expect_rows("update district corrected --casebook book", (f"withdrawn,{case}" for case in cases))


def changes(event, chosen):
    return (f"{event},{case}" for case in cases if chosen(int(case.split(",")[1][1:])))


def line(student, n, is_corrected=False):
    school, codes = years[n % DISTINCT_YEARS]
    return f"{student},{school},{all_present if is_corrected else codes}"


expect_rows("update district registers --casebook book", changes("reopened", lambda n: True))

# A night's small changes are saved as patches. The students come in the opposite order, and some
# are new to the casebook.
pages_before = os.stat("book/cases").st_ino
newcomers = range(0, STUDENTS, 97)
write_lines("corrected", [
    *(line(f"s{n}", n, is_corrected=n % 101 == 0) for n in reversed(range(STUDENTS))),
    *(line(f"a-newcomer-with-a-long-name-{n}", n) for n in newcomers),
])
withdrawn = sorted(changes("withdrawn", lambda n: n % 101 == 0),
                   key=lambda row: -int(row.split(",")[2][1:]))
new_spells = [
    f"a-newcomer-with-a-long-name-{n},{row}"
    for n in newcomers for row in spell_rows(marked_years[n % DISTINCT_YEARS])
]
new_cases = [f"{number},{spell}" for number, spell in enumerate(new_spells, start=len(cases) + 1)]
expect_rows("update district corrected --casebook book",
            withdrawn + [f"new,{case}" for case in new_cases])
kept = [row.removeprefix("kept,") for row in changes("kept", lambda n: n % 101 != 0)]
expect_rows("cases --casebook book", kept + new_cases)
assert os.stat("book/cases").st_ino == pages_before, "the whole casebook was saved again"

# Each case gets a try on its first day. A second file repeats those, and settles the first
# threshold of every third case.
standing = [row.split(",") for row in kept + new_cases]
called = [f"{row[2][:10]},{row[1]},{row[0]},{row[8].split()[0]}" for row in standing]
calls = [f'{call},tried,"no answer, twice"' for call in called]
for more in ([], [f"{call},done," for call in called[::3]]):
    calls += more
    write_lines("calls", ["date,student,case,threshold,outcome,note", *calls])
    expect_rows("record calls --casebook book", [])


def due_rows(has_returned):
    for n, row in enumerate(standing):
        due, tries = (row[8].partition(" ")[2], "0,") if n % 3 == 0 else (row[8], f"1,{row[2][:10]}")
        if due and bool(row[7]) == has_returned:
            yield ",".join([*row, due, tries])


expect_rows("update district corrected --casebook book", [])
expect_rows("cases --casebook book", kept + new_cases)
expect_rows("history --casebook book", calls)
expect_rows("due --casebook book", [*due_rows(False), *due_rows(True)])



def of_school(school, rows, column=0):
    return [
        row for row in rows if years[int(row.split(",")[column][1:]) % DISTINCT_YEARS][0] == school
    ]


# Two schools start another casebook. The rest of the district's cases are still new after that.
listed = []
for school in ("school10", "school1"):
    inputs = f"district registers --school {school}"
    own = of_school(school, spells)
    assert own
    expect_rows(f"totals {inputs}", of_school(school, totals))
    expect_rows(f"find {inputs}", own)
    expect_rows(f"update {inputs} --casebook shared",
                (f"new,{number},{spell}" for number, spell in enumerate(own, len(listed) + 1)))
    listed += own

already_listed = set(listed)
rest = [spell for spell in spells if spell not in already_listed]
expect_rows("update district registers --casebook shared",
            (f"new,{number},{spell}" for number, spell in enumerate(rest, len(listed) + 1)))

# Every school's registers are corrected, but only one school's cases are withdrawn.
cases = [f"{number},{spell}" for number, spell in enumerate(listed + rest, start=1)]
write_lines("corrected", (line(f"s{n}", n, is_corrected=True) for n in range(STUDENTS)))
own = of_school("school10", cases, column=1)
expect_rows("update district corrected --casebook shared --school school10",
            (f"withdrawn,{case}" for case in own))
expect_rows("cases --casebook shared", cases[len(own):])

# Each student's three spells are joined and parted in turn. The middle one has had its call.
write_lines("short", [f"year {DAYS[0]} {DAYS[9]}", "present /", "unexplained N",
                      "threshold call 2 unexplained", "school oak"])


def joined_row(n, case, first, last):
    dates = [" ".join(map(str, SESSIONS[session])) for session in (first, last, last + 1)]
    return f"{3 * n + case},s{n},{dates[0]},{dates[1]},0,{last + 1 - first},0,{dates[2]},call"


def expect_night(codes, *listed):
    write_lines("joins", (f"s{n},oak,{codes}" for n in range(STUDENTS)))
    expect_rows("update short joins --casebook joined", (
        f"{event.format(second=3 * n + 2, third=3 * n + 3)},{joined_row(n, *case)}"
        for n in range(STUDENTS) for event, *case in listed
    ))


expect_night("NN/NN/NN/", ("new", 1, 0, 1), ("new", 2, 3, 4), ("new", 3, 6, 7))
expect_night("NNNNN/NN/", ("merged into {second}", 1, 0, 1))
expect_night("NN/NNNNN/", ("reopened", 1, 0, 1), ("merged into {third}", 2, 0, 4))
write_lines("calls", ["date,student,case,threshold,outcome,note",
                      *(f"{DAYS[9]},s{n},{3 * n + 2},call,done," for n in range(STUDENTS))])
expect_rows("record calls --casebook joined", [])
expect_night("NN/NN/NN/", ("reopened", 2, 3, 4))
expect_rows("due --casebook joined", (
    f"{joined_row(n, *case)},call,0," for n in range(STUDENTS) for case in [(1, 0, 1), (3, 6, 7)]
))

# A repeated name is found however far it is from the first, in a file or a pipe.
with open("registers", "a") as file:
    file.write(line("s1", 1) + "\n")
find = '"$PROGRAM" find district'
for command in (f"{find} registers", f"cat registers | {find} /dev/stdin"):
    outcome = subprocess.run(command, shell=True, capture_output=True, text=True)
    assert (outcome.returncode, outcome.stdout) == (1, ""), command
    assert outcome.stderr.endswith(f": line {STUDENTS + 1}: the student already has a line\n")
