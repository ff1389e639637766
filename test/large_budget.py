#!/usr/bin/env python3
"""Runs each command on large budgets, and compares what it prints with a table of all crossings."""

import collections
import csv
import os
import random
import subprocess

LINES = 1_000_000
HEADER = "department,purpose,amount\n"
OWN = " (own lines)"
rng = random.Random(1)


def run(*arguments, stdin="", cores=None):
    command = [os.environ["PROGRAM"], *arguments]
    env = {**os.environ, "STET_CORES": str(cores)} if cores else None
    done = subprocess.run(command, input=stdin, stdout=subprocess.PIPE, text=True, check=True, env=env)
    return done.stdout.splitlines()


def number(text):
    return int(text.replace(",", "").replace(".", ""))


def refusal(*arguments):
    done = subprocess.run([os.environ["PROGRAM"], *arguments], capture_output=True, text=True)
    assert (done.returncode, done.stdout) == (1, "")
    return done.stderr


def read(name):
    with open(name, "rb") as file:
        return file.read()


def write(name, text):
    with open(name, "w") as file:
        file.write(text)


def build(lines):
    """A file is read on all cores and a pipe on one, and they have to make the same index."""
    rows = (f"{d},{p},{'-' * (c < 0)}{abs(c) // 100}.{abs(c) % 100:02}\n" for d, p, c in lines)
    budget = HEADER + "".join(rows)
    write("budget.csv", budget)
    assert run("build", "budget.csv", "-o", "index") == run("build", "-", "-o", "piped", stdin=budget)
    assert read("index") == read("piped")


def random_tree(word, size):
    """Maps each path to the labels of all that it counts toward."""
    labels = {"/": ["/", "/" + OWN]}
    parents = ["/"]
    for n in range(size):
        parent = rng.choice(parents)
        path = f"{parent}/{word} {n}".lstrip("/")
        labels[path] = labels[parent][:-1] + [path, path + OWN]
        if path.count("/") < 2:
            parents.append(path)
    return labels


def check_table(printed, expected):
    """Each row has its crossing's total, and equals the sum of any rows just under it."""
    column = printed[0].index("Branch")
    rows, ancestors = [], []
    for line in printed[1:]:
        amount, _, count = line[:column].split()
        name = line[column:].lstrip()
        del ancestors[(len(line) - column - len(name)) // 2 :]
        row = {"department": "/", "purpose": "/"}
        total = (number(amount), number(count))
        kind, label = name.split(" ", 1)
        if ancestors:
            ancestors[-1]["under"].append(total)
            row = {**ancestors[-1], kind: label}
        if kind != "remainder":
            assert total == expected(row["department"], row["purpose"]), line
        row.update(total=total, under=[])
        rows.append(row)
        ancestors.append(row)
    assert rows[0]["under"]
    for row in rows:
        assert not row["under"] or tuple(map(sum, zip(*row["under"]))) == row["total"], row


def test_a_city():
    departments, purposes = random_tree("Office", 2000), random_tree("Item", 1500)
    # Each office buys only some things, which also keeps this script's table small.
    pairs = list(zip(rng.choices(list(departments), k=50_000), rng.choices(list(purposes), k=50_000)))
    lines = [(d, p, rng.randint(-200, 999) * 7 ** rng.randrange(9)) for d, p in rng.choices(pairs, k=LINES)]
    build(lines)

    by_pair = collections.defaultdict(list)
    for d, p, cents in lines:
        by_pair[d, p].append(cents)
    table = collections.defaultdict(lambda: (0, 0))
    for (d, p), amounts in by_pair.items():
        for key in ((a, b) for a in departments[d] for b in purposes[p]):
            table[key] = (table[key][0] + sum(amounts), table[key][1] + len(amounts))

    asked = [(d, p) for d, p in table if OWN not in d + p]
    asked += zip(rng.choices(list(departments), k=10_000), rng.choices(list(purposes), k=10_000))
    questions = "department,purpose\n" + "".join(f"{d},{p}\n" for d, p in asked)
    write("asked.csv", questions)
    printed = run("totals", "index", "asked.csv")
    assert printed == run("totals", "index", "-", stdin=questions)
    answers = csv.reader(printed[1:])
    assert [(d, p, number(a), int(n)) for d, p, a, n in answers] == [key + table[key] for key in asked]

    for command in ["split index --by department", "split index --by purpose", "drill index --depth 6"]:
        check_table(run(*command.split()), lambda d, p: table[d, p])

    write("asked.csv", questions + "/,Nothing\n")
    assert f"line {len(asked) + 2}: there's no purpose" in refusal("totals", "index", "asked.csv")

    # Damage is found wherever it is, though a total needs only a little of the file.
    index = read("index")
    assert len(index) > 1 << 20
    for at in [*range(15, len(index), 40_009), len(index) - 1]:
        with open("damaged", "wb") as file:
            file.write(index[:at] + bytes([index[at] ^ 1]) + index[at + 1 :])
        assert "damaged" in refusal("total", "damaged")


def test_each_row_counts_once():
    """Rows of 16 bytes fill each piece exactly, so one that's read from the wrong place isn't refused."""
    write("budget.csv", HEADER + "".join(f"A,B,{n:08}.00\n" for n in range(1, 400_001)))
    for cores in range(1, 7):
        printed = run("build", "budget.csv", "-o", "index", cores=cores)
        assert printed == ["Indexed 80,000,200,000.00 in 400,000 lines"], (cores, printed)


def test_trouble_in_a_later_part():
    many = "a,x,1.00\n" * 300_000
    write("budget.csv", f"{HEADER}{many}{many}a,x,oops\n{many}a,,1\n")
    assert 'line 600002: "oops"' in refusal("build", "budget.csv", "-o", "index")

    # Neither part is over the limit by itself.
    half = "a,x,50000000000000000.00\n"
    write("budget.csv", f"{HEADER}{half}{many}{many}{half}")
    assert "line 600003: payments and refunds" in refusal("build", "budget.csv", "-o", "index")

    # Every cut falls in this one cell, whose text would pass for rows.
    write("budget.csv", f'{HEADER}"{many}{many}",x,2.00\n')
    assert run("build", "budget.csv", "-o", "index") == ["Indexed 2.00 in 1 line"]


def test_a_wide_tree():
    size = 200_000
    build((str(n), str(n), n) for n in range(size))

    def expected(department, purpose):
        name = purpose if department == "/" else department
        return (sum(range(size)), size) if name == "/" else (int(name), 1)

    check_table(run("split", "index", "--by", "purpose"), expected)
    check_table(run("drill", "index"), expected)


def test_a_deep_tree():
    path = "/".join(["level"] * 200_000)
    build([(path, path, 500), ("level", "level", -200)])
    assert run("total", "index", "-d", "level/level") == ["5.00 in 1 line"]
    printed = run("drill", "index", "--depth", "1000000")
    assert [line.split()[0] for line in printed[1:]] == ["3.00", "5.00", "5.00", "5.00", "-2.00", "-2.00"]


test_a_city()
test_each_row_counts_once()
test_trouble_in_a_later_part()
test_a_wide_tree()
test_a_deep_tree()
