#!/usr/bin/env python3
"""Runs each command on large budgets, and compares what it prints with a table of all crossings."""

import collections
import csv
import os
import random
import subprocess

LINES = 1_000_000
HEADER = "department,purpose,amount\n"
OWN = " (own lines)"
rng = random.Random(1)


def run(*arguments, stdin="", cores=None):
    command = [os.environ["PROGRAM"], *arguments]
    env = {**os.environ, "STET_CORES": str(cores)} if cores else None
    done = subprocess.run(command, input=stdin, stdout=subprocess.PIPE, text=True, check=True, env=env)
    return done.stdout.splitlines()


def number(text):
    return int(text.replace(",", "").replace(".", ""))


def refusal(*arguments):
    done = subprocess.run([os.environ["PROGRAM"], *arguments], capture_output=True, text=True)
    assert (done.returncode, done.stdout) == (1, "")
    return done.stderr


def read(name):
    with open(name, "rb") as file:
        return file.read()


def write(name, text):
    with open(name, "w") as file:
        file.write(text)


def build(lines, dates=None):
    """A file is read on all cores and a pipe on one, and they have to make the same index."""
    rows = [HEADER, *(f"{d},{p},{'-' * (c < 0)}{abs(c) // 100}.{abs(c) % 100:02}\n" for d, p, c in lines)]
    options = []
    if dates:
        rows, options = [f"{date},{row}" for date, row in zip(["paid", *dates], rows)], ["--date", "paid"]
    budget = "".join(rows)
    write("budget.csv", budget)
    printed = run("build", "budget.csv", "-o", "index", *options)
    assert printed == run("build", "-", "-o", "piped", *options, stdin=budget)
    assert read("index") == read("piped")


def random_tree(word, size):
    """Maps each path to the labels of all that it counts toward."""
    labels = {"/": ["/", "/" + OWN]}
    parents = ["/"]
    for n in range(size):
        parent = rng.choice(parents)
        path = f"{parent}/{word} {n}".lstrip("/")
        labels[path] = labels[parent][:-1] + [path, path + OWN]
        if path.count("/") < 2:
            parents.append(path)
    return labels


def check_table(printed, expected):
    """Each row has its crossing's total, and equals the sum of any rows just under it."""
    column = printed[0].index("Branch")
    rows, ancestors = [], []
    for line in printed[1:]:
        *amounts, _, count = line[:column].split()
        name = line[column:].lstrip()
        del ancestors[(len(line) - column - len(name)) // 2 :]
        row = {"department": "/", "purpose": "/"}
        total = (*map(number, amounts), number(count))
        kind, label = name.split(" ", 1)
        if ancestors:
            ancestors[-1]["under"].append(total)
            row = {**ancestors[-1], kind: label}
        if kind != "remainder":
            assert total == expected(row["department"], row["purpose"]), line
        row.update(total=total, under=[])
        rows.append(row)
        ancestors.append(row)
    assert rows[0]["under"]
    for row in rows:
        assert not row["under"] or tuple(map(sum, zip(*row["under"]))) == row["total"], row


def check_thousands(*command):
    """Only the money differs from the exact table's, by less than a thousand, and it still adds up."""
    exact, rounded = (run(*command, *option) for option in [[], ["--thousands"]])
    exact[1] += ", in thousands"
    rows, ancestors = [], []
    assert len(exact) == len(rounded)
    for (cents, *rest), (figures, *rounded_rest) in zip(cells_of(exact), cells_of(rounded)):
        assert rest == rounded_rest
        assert all(abs(100_000 * figure - amount) < 100_000 for figure, amount in zip(figures, cents)), rest
        assert len(figures) == 1 or figures[0] - figures[1] == figures[2], rest
        del ancestors[(len(rest[-1]) - len(rest[-1].lstrip())) // 2 :]
        if ancestors:
            ancestors[-1].append(figures)
        ancestors.append([])
        rows.append((figures, ancestors[-1]))
    for figures, under in rows:
        assert not under or list(map(sum, zip(*under))) == figures


def cells_of(printed):
    column = printed[0].index("Branch")
    for line in printed[1:]:
        *amounts, share, count = line[:column].split()
        yield list(map(number, amounts)), share, count, line[column:]


def test_a_city():
    departments, purposes = random_tree("Office", 2000), random_tree("Item", 1500)
    # Each office buys only some things, which also keeps this script's table small.
    pairs = list(zip(rng.choices(list(departments), k=50_000), rng.choices(list(purposes), k=50_000)))
    lines = [(d, p, rng.randint(-200, 999) * 7 ** rng.randrange(9)) for d, p in rng.choices(pairs, k=LINES)]
    build(lines)

    table = table_of(lines, departments, purposes)
    asked = [(d, p) for d, p in table if OWN not in d + p]
    asked += zip(rng.choices(list(departments), k=10_000), rng.choices(list(purposes), k=10_000))
    questions = "department,purpose\n" + "".join(f"{d},{p}\n" for d, p in asked)
    write("asked.csv", questions)
    printed = run("totals", "index", "asked.csv")
    assert printed == run("totals", "index", "-", stdin=questions)
    answers = csv.reader(printed[1:])
    assert [(d, p, number(a), int(n)) for d, p, a, n in answers] == [key + table[key] for key in asked]

    for command in ["split index --by department", "split index --by purpose", "drill index --depth 6"]:
        check_table(run(*command.split()), lambda d, p: table[d, p])

    write("asked.csv", questions + "/,Nothing\n")
    assert f"line {len(asked) + 2}: there's no purpose" in refusal("totals", "index", "asked.csv")

    # Damage is found wherever it is, though a total needs only a little of the file.
    index = read("index")
    assert len(index) > 1 << 20
    for at in [*range(15, len(index), 40_009), len(index) - 1]:
        with open("damaged", "wb") as file:
            file.write(index[:at] + bytes([index[at] ^ 1]) + index[at + 1 :])
        assert "damaged" in refusal("total", "damaged")


def table_of(lines, departments, purposes):
    """Returns the cents and the number of lines of every crossing."""
    by_pair = collections.defaultdict(list)
    for d, p, cents in lines:
        by_pair[d, p].append(cents)
    table = collections.defaultdict(lambda: (0, 0))
    for (d, p), amounts in by_pair.items():
        for key in ((a, b) for a in departments[d] for b in purposes[p]):
            table[key] = (table[key][0] + sum(amounts), table[key][1] + len(amounts))
    return table


def test_five_years():
    departments, purposes = random_tree("Office", 2000), random_tree("Item", 1500)
    pairs = list(zip(rng.choices(list(departments), k=20_000), rng.choices(list(purposes), k=20_000)))
    lines = [(d, p, rng.randint(-200, 999) * 7 ** rng.randrange(9)) for d, p in rng.choices(pairs, k=LINES)]
    months = [f"{year}-{month:02}" for year in range(2021, 2026) for month in range(1, 13)]
    dates = ["9999-12-31", *(f"{month}-28" for month in rng.choices(months, k=LINES - 2)), "1900-01"]
    build(lines, dates)

    during, against = (
        table_of((line for line, date in zip(lines, dates) if first <= date[:7] <= last), departments, purposes)
        for first, last in [("2024-07", "9999-12"), ("1900-01", "2022-03")]
    )
    periods = ["--during", "2024-07..9999", "--against", "1900..2022-03"]
    asked = [(d, p) for d, p in {**during, **against} if OWN not in d + p]
    write("asked.csv", "department,purpose\n" + "".join(f"{d},{p}\n" for d, p in asked))
    answers = csv.reader(run("totals", "index", "asked.csv", *periods)[1:])
    assert [(d, p, *map(number, numbers)) for d, p, *numbers in answers] == [
        (*key, *during[key], *against[key], during[key][0] - against[key][0]) for key in asked
    ]

    def compared(*key):
        (amount, count), (other, other_count) = during[key], against[key]
        return amount, other, amount - other, count + other_count

    for command in ["split index --by department", "split index --by purpose", "drill index --depth 6"]:
        check_table(run(*command.split(), *periods), compared)
        check_table(run(*command.split(), *periods[:2]), lambda d, p: during[d, p])
        check_thousands(*command.split(), *periods)
    check_months(lines, dates)


def check_months(lines, dates):
    by_month = collections.defaultdict(list)
    for (_, _, cents), date in zip(lines, dates):
        by_month[date[:7]].append(cents)
    rows = map(str.split, run("split", "index", "--by", "month")[2:])
    assert [(month, number(amount), number(count)) for amount, _, count, _, month in rows] == [
        (month, sum(amounts), len(amounts)) for month, amounts in sorted(by_month.items())
    ]


def test_every_month():
    """Each has a department of its own, so a table of months by departments would be far too large."""
    dates = [f"{year:04}-{month:02}" for year in range(1, 10_000) for month in range(1, 13)]
    lines = [(str(n), "x", n) for n in range(len(dates))]
    build(lines, dates)
    check_months(lines, dates)
    check_thousands("split", "index", "--by", "month")
    assert run("total", "index", "-d", "13", "--during", "0002..9999") == ["0.13 in 1 line"]


def test_each_row_counts_once():
    """Rows of 16 bytes fill each piece exactly, so one that's read from the wrong place isn't refused."""
    write("budget.csv", HEADER + "".join(f"A,B,{n:08}.00\n" for n in range(1, 400_001)))
    for cores in range(1, 7):
        printed = run("build", "budget.csv", "-o", "index", cores=cores)
        assert printed == ["Indexed 80,000,200,000.00 in 400,000 lines"], (cores, printed)


def test_trouble_in_a_later_part():
    many = "a,x,1.00\n" * 300_000
    write("budget.csv", f"{HEADER}{many}{many}a,x,oops\n{many}a,,1\n")
    assert 'line 600002: "oops"' in refusal("build", "budget.csv", "-o", "index")

    # Neither part is over the limit by itself.
    half = "a,x,50000000000000000.00\n"
    write("budget.csv", f"{HEADER}{half}{many}{many}{half}")
    assert "line 600003: payments and refunds" in refusal("build", "budget.csv", "-o", "index")

    # Every cut falls in this one cell, whose lines have the width of rows, but no amounts.
    text = many.replace("1.00", "text")
    write("budget.csv", f'{HEADER}"{text}{text}",x,2.00\n')
    assert run("build", "budget.csv", "-o", "index") == ["Indexed 2.00 in 1 line"]


def test_stray_quotes_anywhere():
    """They may be in any part, or in two, and the index that's there is kept."""
    build([("a", "x", 100)])
    last_index = read("index")
    for first, last in [(0, 1), (250_000, 250_002), (599_998, 599_999), (100, 599_000), (290_000, 310_000)]:
        rows = ["a,x,1.00,memo\n"] * 600_000
        rows[first] = rows[last] = 'a,x,1.00,"\n'
        write("budget.csv", "department,purpose,amount,memo\n" + "".join(rows))
        assert f"line {first + 2}: a quoted cell" in refusal("build", "budget.csv", "-o", "index")
        assert read("index") == last_index


def test_a_wide_tree():
    size = 200_000
    build((str(n), str(n), n) for n in range(size))

    def expected(department, purpose):
        name = purpose if department == "/" else department
        return (sum(range(size)), size) if name == "/" else (int(name), 1)

    check_table(run("split", "index", "--by", "purpose"), expected)
    check_table(run("drill", "index"), expected)
    check_thousands("split", "index", "--by", "purpose")


def test_a_deep_tree():
    path = "/".join(["level"] * 200_000)
    build([(path, path, 500), ("level", "level", -200)])
    assert run("total", "index", "-d", "level/level") == ["5.00 in 1 line"]
    printed = run("drill", "index", "--depth", "1000000")
    assert [line.split()[0] for line in printed[1:]] == ["3.00", "5.00", "5.00", "5.00", "-2.00", "-2.00"]


test_a_city()
test_five_years()
test_every_month()
test_each_row_counts_once()
test_trouble_in_a_later_part()
test_stray_quotes_anywhere()
test_a_wide_tree()
test_a_deep_tree()
