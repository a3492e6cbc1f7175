#!/usr/bin/env python3
"""Checks that applications with no answers are quick, even if two branches share a rule.

Each batch is run under two ways of writing one condition, and their CPU times are compared.
"""
import json
import os
import random
import resource
import subprocess

COUNT = 10_000
MONTHS = [f"lived{n}" for n in range(19)]
TITLES = MONTHS + ["carer", "owner"]


def fact(name):
    return {"fact": name}


def run(condition, forms):
    """Returns the sorted decisions and the CPU time. Nothing listens at the registry's address."""
    registry = {"url": "http://127.0.0.1:1", "sensitivity": 1, "max_concurrent": 4, "give_up_after_ms": 1}
    with open("config.json", "w") as file:
        facts = {title: {"registry": "r", "document": title} for title in TITLES}
        json.dump({"registries": {"r": registry}, "facts": facts, "permits": {"grant": condition}}, file)

    batch = "\n".join(
        json.dumps({"id": f"G{n}", "applicant": str(n), "permit": "grant", **form}) for n, form in enumerate(forms)
    )
    before = resource.getrusage(resource.RUSAGE_CHILDREN).ru_utime
    command = [os.environ["PROGRAM"], "-c", "config.json"]
    output = subprocess.run(command, input=batch.encode(), capture_output=True, check=True).stdout
    seconds = resource.getrusage(resource.RUSAGE_CHILDREN).ru_utime - before

    # A decision lists its facts in the condition's order, which differs between the two.
    reports = [json.loads(line) for line in output.splitlines()]
    for report in reports:
        for field in ["facts", "documents", "alternatives"]:
            report[field].sort(key=lambda it: it["fact"])
    return sorted(reports, key=lambda report: report["id"]), seconds


def check(name, rule, forms, most_times=5):
    twice = {"any_of": [{"all_of": [fact("carer"), rule]}, {"all_of": [fact("owner"), rule]}]}
    once = {"all_of": [{"any_of": [fact("carer"), fact("owner")]}, rule]}

    expected, usual = run(once, forms)
    reports, seconds = run(twice, forms)
    print(f"{name}: {seconds:.2f} s, against {usual:.2f} s")
    assert len(reports) == len(forms) and reports == expected, name
    assert seconds < most_times * usual, name


def some(titles):
    return rng.sample(titles, rng.randint(1, 4))


rng = random.Random(1)
months = [fact(month) for month in MONTHS]
quarters = [{"at_least": [2, months[first : first + 3]]} for first in range(0, 18, 3)]
for rule in [{"at_least": [9, months]}, {"at_least": [3, quarters]}]:
    check("no consent", rule, [{"consents": []}] * COUNT)
    check("an outage", rule, [{"consents": ["r"]}] * COUNT)
    check("lacked titles", rule, [{"consents": [], "lacks": some(TITLES)} for _ in range(COUNT)])

    # These do have answers, so they're searched when they start as well as when they're decided.
    bringing = [{"consents": [], "brought": some(MONTHS)} for _ in range(COUNT)]
    check("brought months", rule, bringing, most_times=15)
