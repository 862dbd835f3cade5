#!/usr/bin/env python3
"""Runs the built program, $PROGRAM, on a large made-up district's whole year, and compares its
reports with a plain day-by-day count. Unlike the other tests, this uses real vector instructions.

It writes `district` and `registers` in the current folder, and no scenario changes them. Each
scenario has an empty folder below that for its own files. An argument sets the number of students.
"""
import os
import random
import shutil
import subprocess
import sys
import time
from datetime import date, timedelta

STUDENTS = int(sys.argv[1]) if len(sys.argv) > 1 else 100_000
DISTINCT_YEARS = 2_000  # Students share these, or counting them here would take minutes.
DAYS = [date(2023, 8, 28) + timedelta(n) for n in range(53 * 7)]
SESSIONS = [(day, half) for day in DAYS for half in ("am", "pm")]
CODES = {"present": "/\\L~", "excused": "IMc,", "unexplained": "NO0", "unrecorded": "-#"}
MARK_OF = {code: mark for mark, codes in CODES.items() for code in codes}
ALL_PRESENT = "/" * len(SESSIONS)
CALLS_HEADER = "date,student,case,threshold,outcome,note"
INPUTS = "../district ../registers"


# The plain count.

def open_marks(closed, codes):
    return [
        (f"{day} {half}", MARK_OF[code])
        for (day, half), code in zip(SESSIONS, codes)
        if day.weekday() < 5 and (day, half) not in closed
    ]


def totals_rows(marked):
    marks = [mark for _, mark in marked]
    return [",".join(map(str, [len(marks), *map(marks.count, CODES)]))]


def spell_rows(marked):
    absences = []
    for index, (session, mark) in enumerate(marked + [("", "present")]):
        if mark in ("excused", "unexplained"):
            absences.append(index)
        elif mark == "present" and absences:
            sessions, marks = zip(*marked[absences[0]:absences[-1] + 1])
            counts = ",".join(str(marks.count(m)) for m in ("excused", "unexplained", "unrecorded"))
            met = ["call"] * (marks.count("unexplained") >= 6) + ["welfare"] * (len(absences) >= 20)
            if met:
                yield f"{sessions[0]},{sessions[-1]},{counts},{session},{' '.join(met)}"
            absences = []


# The made-up district, whose student n is called "s{n}".

def made_up_closures(rng):
    closed = set(rng.sample(SESSIONS, 8))
    for start in rng.sample(range(len(SESSIONS)), 8):
        closed.update(SESSIONS[start:start + rng.randrange(10, 40)])
    return closed


def made_up_codes(rng):
    codes = ""
    while len(codes) < len(SESSIONS):
        mark = rng.choices(list(CODES), [10, 4, 1, 1])[0]
        mean_length = 30 if mark == "present" else 4
        codes += "".join(rng.choices(CODES[mark], k=1 + int(rng.expovariate(1 / mean_length))))
    return codes[:len(SESSIONS)]


def for_every_student(rows_by_year):
    return [f"s{n},{row}" for n in range(STUDENTS) for row in rows_by_year[n % DISTINCT_YEARS]]


class District:
    """`totals` and `spells` are the rows that the plain count gives for all its students."""

    def __init__(self, rng):
        self.closures = {f"school{n}": made_up_closures(rng) for n in range(200)}
        self.years = [
            (rng.choice(list(self.closures)), made_up_codes(rng)) for _ in range(DISTINCT_YEARS)
        ]
        marked_years = [open_marks(self.closures[school], codes) for school, codes in self.years]
        self.spells_by_year = [list(spell_rows(marked)) for marked in marked_years]
        self.totals = for_every_student([totals_rows(marked) for marked in marked_years])
        self.spells = for_every_student(self.spells_by_year)
        assert self.spells

    def lines(self):
        yield f"year {DAYS[0]} {DAYS[-1]}"
        yield from (f"{mark} {' '.join(codes)}" for mark, codes in CODES.items())
        yield from ("threshold call 6 unexplained", "threshold welfare 20 absent")
        yield from ("closed sat", "closed sun")
        for school, closed in self.closures.items():
            yield f"school {school}"
            yield from (f"closed {day} {half}" for day, half in sorted(closed))

    def school_of(self, n):
        return self.years[n % DISTINCT_YEARS][0]

    def register_line(self, n, is_corrected=False, prefix="s"):
        school, codes = self.years[n % DISTINCT_YEARS]
        return f"{prefix}{n},{school},{ALL_PRESENT if is_corrected else codes}"

    def register_lines(self, is_corrected=False):
        return (self.register_line(n, is_corrected) for n in range(STUDENTS))


# What the scenarios share.

def write_lines(path, lines):
    with open(path, "w") as file:
        file.writelines(line + "\n" for line in lines)


def expect_rows(command, expected):
    start = time.monotonic()
    output = subprocess.check_output([os.environ["PROGRAM"], *command.split()])
    seconds = time.monotonic() - start
    rows = output.decode().splitlines()[1:]
    print(f"{command}: {len(rows)} rows in {seconds:.2f} s")
    expected = list(expected)
    for row, expected_row in zip(rows, expected):
        assert row == expected_row, f"got {row}, but expected {expected_row}"
    assert len(rows) == len(expected), f"expected {len(expected)} rows"


def numbered(spells, after=0):
    return [f"{number},{spell}" for number, spell in enumerate(spells, start=after + 1)]


def listed_as(event, cases):
    return [f"{event},{case}" for case in cases]


def student_in(row, column):
    return int(row.split(",")[column].removeprefix("s"))


def start_casebook(district):
    """Makes `book` from the registers, and returns its cases."""
    cases = numbered(district.spells)
    expect_rows(f"update {INPUTS} --casebook book", listed_as("new", cases))
    return cases


def make_small_changes(district, cases):
    """Updates `book` from `corrected`, where the students come in the opposite order, a few were
    never absent, and some are new to the casebook. Returns the cases that then stand.
    """
    corrected, newcomers = range(0, STUDENTS, 101), range(0, STUDENTS, 97)
    prefix = "a-newcomer-with-a-long-name-"
    write_lines("corrected", [
        *(district.register_line(n, n in corrected) for n in reversed(range(STUDENTS))),
        *(district.register_line(n, prefix=prefix) for n in newcomers),
    ])

    withdrawn = [case for case in cases if student_in(case, column=1) in corrected]
    withdrawn.sort(key=lambda case: -student_in(case, column=1))
    new_spells = (
        f"{prefix}{n},{row}" for n in newcomers
        for row in district.spells_by_year[n % DISTINCT_YEARS]
    )
    new = numbered(new_spells, after=len(cases))
    expect_rows("update ../district corrected --casebook book",
                listed_as("withdrawn", withdrawn) + listed_as("new", new))
    return [case for case in cases if student_in(case, column=1) not in corrected] + new


# The scenarios.

def check_totals_and_spells(district):
    expect_rows(f"totals {INPUTS}", district.totals)
    expect_rows(f"find {INPUTS}", district.spells)


def check_withdrawing_and_reopening(district):
    cases = start_casebook(district)
    expect_rows(f"update {INPUTS} --casebook book", [])
    expect_rows("cases --casebook book", cases)

    write_lines("corrected", district.register_lines(is_corrected=True))
    expect_rows("update ../district corrected --casebook book", listed_as("withdrawn", cases))
    expect_rows(f"update {INPUTS} --casebook book", listed_as("reopened", cases))
    expect_rows("cases --casebook book", cases)


def check_patches(district):
    """A night's small changes are saved as patches."""
    cases = start_casebook(district)
    pages_before = os.stat("book/cases").st_ino
    standing = make_small_changes(district, cases)
    expect_rows("cases --casebook book", standing)
    assert os.stat("book/cases").st_ino == pages_before, "the whole casebook was saved again"


def check_calls(district):
    """Each case in a patched casebook gets a try on its first day. A second file repeats those, and
    settles the first threshold of every third case.
    """
    standing = make_small_changes(district, start_casebook(district))
    tried, done, away, back = [], [], [], []
    for position, case in enumerate(standing):
        number, student, first, *_, returned, thresholds = case.split(",")
        day = first[:10]
        threshold, _, others = thresholds.partition(" ")
        tried.append(f'{day},{student},{number},{threshold},tried,"no answer, twice"')
        waiting = back if returned else away
        if position % 3 == 0:
            done.append(f"{day},{student},{number},{threshold},done,")
            if others:
                waiting.append(f"{case},{others},0,")
        else:
            waiting.append(f"{case},{thresholds},1,{day}")

    for name, calls in [("first-calls", tried), ("later-calls", tried + done)]:
        write_lines(name, [CALLS_HEADER, *calls])
        expect_rows(f"record {name} --casebook book", [])

    expect_rows("update ../district corrected --casebook book", [])
    expect_rows("cases --casebook book", standing)
    expect_rows("history --casebook book", tried + done)
    expect_rows("due --casebook book", away + back)


def check_one_school(district):
    """Two schools start a casebook, and the rest of the district's cases are still new after that.
    Then every school's registers are corrected, but only one school's cases are withdrawn.
    """
    def of_school(school, rows, column):
        return [row for row in rows if district.school_of(student_in(row, column)) == school]

    listed = []
    for school in ("school10", "school1"):
        inputs = f"{INPUTS} --school {school}"
        spells = of_school(school, district.spells, column=0)
        assert spells
        expect_rows(f"totals {inputs}", of_school(school, district.totals, column=0))
        expect_rows(f"find {inputs}", spells)
        expect_rows(f"update {inputs} --casebook book",
                    listed_as("new", numbered(spells, after=len(listed))))
        listed += spells

    already_listed = set(listed)
    cases = numbered(listed + [spell for spell in district.spells if spell not in already_listed])
    expect_rows(f"update {INPUTS} --casebook book", listed_as("new", cases[len(listed):]))

    write_lines("corrected", district.register_lines(is_corrected=True))
    withdrawn = of_school("school10", cases, column=1)
    expect_rows("update ../district corrected --casebook book --school school10",
                listed_as("withdrawn", withdrawn))
    expect_rows("cases --casebook book", cases[len(withdrawn):])


def check_joins(_district):
    """In a district of its own, each student's three spells are joined and parted in turn. The
    middle one has had its call.
    """
    def case_row(n, case, first, last):
        dates = [" ".join(map(str, SESSIONS[session])) for session in (first, last, last + 1)]
        return f"{3 * n + case},s{n},{dates[0]},{dates[1]},0,{last + 1 - first},0,{dates[2]},call"

    def expect_night(codes, *listed):
        write_lines("tonight", (f"s{n},oak,{codes}" for n in range(STUDENTS)))
        expect_rows("update short-year tonight --casebook book", (
            f"{event.format(second=3 * n + 2, third=3 * n + 3)},{case_row(n, *case)}"
            for n in range(STUDENTS) for event, *case in listed
        ))

    write_lines("short-year", [f"year {DAYS[0]} {DAYS[9]}", "present /", "unexplained N",
                               "threshold call 2 unexplained", "school oak"])
    expect_night("NN/NN/NN/", ("new", 1, 0, 1), ("new", 2, 3, 4), ("new", 3, 6, 7))
    expect_night("NNNNN/NN/", ("merged into {second}", 1, 0, 1))
    expect_night("NN/NNNNN/", ("reopened", 1, 0, 1), ("merged into {third}", 2, 0, 4))
    calls = (f"{DAYS[9]},s{n},{3 * n + 2},call,done," for n in range(STUDENTS))
    write_lines("calls", [CALLS_HEADER, *calls])
    expect_rows("record calls --casebook book", [])
    expect_night("NN/NN/NN/", ("reopened", 2, 3, 4))
    expect_rows("due --casebook book", (
        f"{case_row(n, *case)},call,0," for n in range(STUDENTS) for case in [(1, 0, 1), (3, 6, 7)]
    ))


def check_repeated_name(district):
    """A repeated name is found however far it is from the first, in a file or a pipe."""
    shutil.copyfile("../registers", "repeated")
    with open("repeated", "a") as file:
        file.write(district.register_line(1) + "\n")
    find = '"$PROGRAM" find ../district'
    for command in (f"{find} repeated", f"cat repeated | {find} /dev/stdin"):
        outcome = subprocess.run(command, shell=True, capture_output=True, text=True)
        assert (outcome.returncode, outcome.stdout) == (1, ""), command
        assert outcome.stderr.endswith(f": line {STUDENTS + 1}: the student already has a line\n")


def main():
    os.environ["PROGRAM"] = os.path.abspath(os.environ["PROGRAM"])
    district = District(random.Random(1))
    write_lines("district", district.lines())
    write_lines("registers", district.register_lines())
    for scenario in (
        check_totals_and_spells,
        check_withdrawing_and_reopening,
        check_patches,
        check_calls,
        check_one_school,
        check_joins,
        check_repeated_name,
    ):
        print(f"# {scenario.__name__}")
        os.mkdir(scenario.__name__)
        os.chdir(scenario.__name__)
        scenario(district)
        os.chdir("..")
        shutil.rmtree(scenario.__name__)


main()
