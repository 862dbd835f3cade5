"""Writes the load that README.md's timings are for into the current folder: `district`, and the
registers of the year's last five nights, `night1` to `night5`. They take 3.3 GB.

An argument sets the number of students.
"""
import random
import sys
from datetime import date, timedelta

STUDENTS = int(sys.argv[1]) if len(sys.argv) > 1 else 1_000_000
SCHOOLS = 2_000
NIGHTS = 5
DAYS = [date(2024, 9, 2) + timedelta(n) for n in range(320)]
HOLIDAYS = [range(56, 61), range(112, 124), range(168, 173), range(217, 229), range(266, 271)]
SCHOOL_DAYS = [
    n for n, day in enumerate(DAYS)
    if day.weekday() < 5 and not any(n in holiday for holiday in HOLIDAYS)
]

rng = random.Random(1)


def district_lines():
    yield f"year {DAYS[0]} {DAYS[-1]}"
    yield from ("present / \\ L", "excused I M C", "unexplained N O G", "unrecorded - #")
    yield "threshold call 6 unexplained"
    yield "threshold welfare 10 absent"
    yield "threshold nurse 14 excused"
    yield from ("closed sat", "closed sun")
    yield from (f"closed {DAYS[holiday[0]]}..{DAYS[holiday[-1]]}" for holiday in HOLIDAYS)
    for school, closed in closures.items():
        yield f"school {school}"
        yield from (f"closed {DAYS[n]}" for n in closed)


def made_up_codes(attending, open_sessions):
    codes = bytearray(attending)
    for _ in range(rng.randrange(10)):
        length = rng.choice((1, 2, 2, 2, 4, 4, 6, 6, 8, 10, 10)) * (4 if rng.random() < 0.02 else 1)
        start, code = rng.randrange(len(open_sessions)), rng.choice(b"IIIIMMCNNO")
        for session in open_sessions[start:start + length]:
            codes[session] = code
    for _ in range(rng.randrange(5)):
        codes[rng.choice(open_sessions)] = ord("-")
    return codes


def correct(codes, open_sessions):
    start, code = rng.randrange(len(open_sessions) - 2 * NIGHTS), rng.choice(b"/IN")
    if rng.random() < 0.7:  # Most corrections are to an absence.
        absences = [n for n, session in enumerate(open_sessions) if codes[session] in b"IMCNO"]
        start = rng.choice(absences or [start])
    for session in open_sessions[start:start + rng.choice((1, 2, 4))]:
        codes[session] = code


closures = {f"s{n:04}": sorted(rng.sample(SCHOOL_DAYS, 5)) for n in range(SCHOOLS)}
with open("district", "w") as file:
    file.writelines(line + "\n" for line in district_lines())

files = [open(f"night{night + 1}", "wb") for night in range(NIGHTS)]
numbers = iter(rng.sample(range(10**12), STUDENTS))
for index, (school, closed) in enumerate(closures.items()):
    open_sessions = [2 * n + half for n in SCHOOL_DAYS if n not in closed for half in (0, 1)]
    attending = bytearray(b"#" * 2 * len(DAYS))
    for session in open_sessions:
        attending[session] = b"/\\"[session % 2]

    for _ in range(index, STUDENTS, SCHOOLS):
        prefix = f"{rng.choice('ABCDEFGHJKLMNPQRTUVWXYZ')}{next(numbers):012},{school},".encode()
        codes = made_up_codes(attending, open_sessions)
        for night, file in enumerate(files):
            if rng.random() < 0.01:
                correct(codes, open_sessions)
            file.write(prefix + codes[:2 * (len(DAYS) - NIGHTS + night + 1)] + b"\n")

for file in files:
    file.close()
