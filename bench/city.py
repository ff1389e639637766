"""Times a city's load: one build, 100 separate questions, and a million totals in one run.

    python3 bench/city.py FOLDER [--dated] PROGRAM...

The first run writes the load into FOLDER, which takes 1 GB. Every program has to print the same.
With --dated, the index has the ledger's sixty months, and each question compares their two halves.
"""

import hashlib
import itertools
import os
import random
import statistics
import subprocess
import sys
import time

WORDS = """Parks Safety Police Fire Works Water Sewer Roads Transit Health Housing Library Finance
Legal Plans Permits Fleet Records North South East West Field Admin Youth Senior Capital Staff Goods
Fuel Rent Repairs Travel Grants Tools Care Arts Courts Tax Waste""".split()
rng, date_rng = random.Random(5), random.Random(6)


def random_tree(fan_outs):
    """Returns the paths at each depth."""
    levels = [[""]]
    for fan_out in fan_outs:
        levels.append([
            f"{parent}/{word}{rng.choice(['', '', ' Unit', f' {rng.randrange(99)}'])}".lstrip("/")
            for parent in levels[-1]
            for word in rng.sample(WORDS, fan_out + rng.randint(-3, 3))
        ])
    return [["/"]] + levels[1:]


def busy_paths(levels):
    """Yields paths forever. The nth busiest comes up about once for every n times the first does."""
    paths = levels[-1] + levels[-2][::3]
    rng.shuffle(paths)
    weights = list(itertools.accumulate(1 / (rank + 5) for rank in range(len(paths))))
    while True:
        yield from rng.choices(paths, cum_weights=weights, k=100_000)


def write_load():
    departments, purposes = random_tree([10, 10, 10, 9]), random_tree([17, 17, 17])
    vendors = [f'"{rng.choice(WORDS)} {n}, Inc."' if n % 5 == 0 else f"{rng.choice(WORDS)} {n}" for n in range(20_000)]
    with open("ledger.csv", "w") as file:
        file.write("date,department,vendor,purpose,amount\n")
        for _, department, purpose in zip(range(10_000_000), busy_paths(departments), busy_paths(purposes)):
            cents, sign = int(10 ** (rng.random() * 8.7)), "-" * (rng.random() < 0.04)
            month = date_rng.randrange(60)
            file.write(f"{2021 + month // 12}-{1 + month % 12:02}-{1 + cents % 28:02},{department},"
                       f"{rng.choice(vendors)},{purpose},{sign}{cents // 100}.{cents % 100:02}\n")
        file.write("1900-01-01,/,Stray,/,1.00\n9999-12-31,/,Stray,/,1.00\n")
    with open("crossings.csv", "w") as file:
        file.write("department,purpose\n")
        for _ in range(1_000_000):
            file.write(f"{rng.choice(rng.choice(departments))},{rng.choice(rng.choice(purposes))}\n")


def questions():
    commands = [["total"], ["split", "--by", "department"], ["drill"], ["total"], ["split", "--by", "purpose"], ["drill"]]
    with open("crossings.csv") as file:
        rows = [line.strip().split(",") for line in itertools.islice(file, 1, 101)]
    return [[name, "index", *rest, "-d", d, "-p", p] for (name, *rest), (d, p) in zip(itertools.cycle(commands), rows)]


def run(program, commands):
    """Returns the seconds that the commands took, and a hash of what they printed."""
    with open("printed", "w+b") as printed:
        start = time.perf_counter()
        for arguments in commands:
            subprocess.run([program, *arguments], stdout=printed, check=True)
        seconds = time.perf_counter() - start
        printed.seek(0)
        return seconds, hashlib.sha256(printed.read()).digest()


programs = [os.path.abspath(program) for program in sys.argv[2:] if program != "--dated"]
dates, periods = [], []
if "--dated" in sys.argv:
    dates, periods = ["--date", "date"], ["--during", "2023-07..9999", "--against", "1900..2023-06"]
os.makedirs(sys.argv[1], exist_ok=True)
os.chdir(sys.argv[1])
if not os.path.exists("crossings.csv"):
    write_load()

jobs = {
    "build": [["build", "ledger.csv", "-o", "index", *dates]],
    "100 questions": [question + periods for question in questions()],
    "totals": [["totals", "index", "crossings.csv", *periods]],
}
answers = {}
for program in programs:
    for name, commands in jobs.items():
        runs = [run(program, commands)]
        runs += [run(program, commands) for _ in range(min(8, int(5 / runs[0][0])))]
        assert all(answers.setdefault(name, printed) == printed for _, printed in runs), name
        print(f"{name} {statistics.median(seconds for seconds, _ in runs):.3f} s", end=", ", flush=True)
    print(f"index {os.path.getsize('index') / 1e6:.1f} MB: {program}")
