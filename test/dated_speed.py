#!/usr/bin/env python3
"""Checks that dates don't make a question about a large budget much slower."""

import os
import random
import resource
import subprocess

k = random.Random(1).randrange


def run(command):
    """Returns what's printed, and the processor's seconds, which other work affects little."""
    before = resource.getrusage(resource.RUSAGE_CHILDREN).ru_utime
    done = subprocess.run([os.environ["PROGRAM"], *command.split()], stdout=subprocess.PIPE, check=True)
    return done.stdout, resource.getrusage(resource.RUSAGE_CHILDREN).ru_utime - before


def build(lines, years, paths):
    with open("budget.csv", "w") as file:
        file.write("department,purpose,amount,paid\n")
        file.writelines(f"{paths()},{k(100_000)}.00,{2025 - k(years)}-{k(12) + 1:02}\n" for _ in range(lines))
    run("build budget.csv -o plain")
    run("build budget.csv -o dated --date paid")


def check(question, periods):
    """The undated index sets the pace, so that this holds on a slow machine too."""
    expected, usual = run(f"{question} plain")
    for period in ["", *periods]:
        printed, seconds = run(f"{question} dated {period}")
        assert period or printed == expected, question
        assert seconds < 1 + 8 * usual, f"{question} {period}: {seconds:.1f} s, and {usual:.1f} s undated"


def test_twenty_years():
    compared = ["--during 2016..2025 --against 2006..2015"]
    build(2_000_000, 20, lambda: f"D{k(30)}/U{k(30)},Goods/V{k(300_000)}")
    check("split -p Goods --by purpose", compared)
    check("drill", compared)

    build(2_000_000, 20, lambda: f"Works/Job {k(300_000)},P{k(30)}/Q{k(30)}")
    check("split -d Works --by department", compared)
    check("drill", compared)
    check("drill --depth 3", [])


def test_every_shape():
    """Two centuries make it plain if time goes by branches times months, along either tree.

    Half of the lines are under A, so that no month is all in the crossing or all out of it.
    """
    periods = ["--during 1830-07..2020", "--during 1926..2025 --against 1826..1925"]
    for departments, purposes in [(20, 40_000), (40_000, 20), (40_000, 40_000), (1000, 1000), (3, 300)]:
        build(200_000, 200, lambda: f"{'AB'[k(2)]}/{k(departments)},{'AB'[k(2)]}/{k(purposes)}")
        for question in ["split -d A -p A --by department", "split -d A -p A --by purpose", "drill --depth 3"]:
            check(question, periods)


test_every_shape()
test_twenty_years()
