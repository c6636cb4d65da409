#!/usr/bin/env python3
"""Deals, publishes and regrades with the built program, and compares all of it with reference.py."""
import json
import os
import subprocess
import sys
import time
from fractions import Fraction
from pathlib import Path
from urllib.parse import quote

DEMO = Path(__file__).resolve().parent.parent / "demo"
sys.dont_write_bytecode = True
sys.path.append(str(DEMO))
import reference
from course_server import TOKEN, CourseServer

SECRET = "test secret"
server = CourseServer(int(os.environ["PORT"]))
os.environ.update(COURSE_SECRET=SECRET, COURSE_URL=os.environ["URL"], COURSE_TOKEN=TOKEN)


def parse(text):
    return json.loads(text, parse_float=Fraction)


def command_line(command, *options):
    return [os.environ["PROGRAM"], command, "roster.csv", "assignment.json", *options]


def dealer(*arguments, exit_code=0, timeout=300):
    run = subprocess.run(command_line(*arguments), capture_output=True, text=True, timeout=timeout)
    assert run.returncode == exit_code, run
    return run.stdout


def deal(assignment, students):
    Path("roster.csv").write_text("\n".join(["id", *students]), encoding="utf-8")
    Path("assignment.json").write_text(json.dumps(assignment))
    dealer("deal")


def run_course(assignment, students, compared):
    base = f"/assignments/{assignment['name']}"

    deal(assignment, students)
    dealer("publish", exit_code=1)
    assert f"{base}/answer-key" not in server.documents
    dealer("publish", "--close")

    key = {sheet["student"]: sheet for sheet in parse(server.documents[f"{base}/answer-key"])["students"]}
    assert list(key) == students
    for student in compared:
        expected = reference.regrade(SECRET, student, parse(json.dumps(assignment)))
        assert parse(dealer("regrade", student)) == expected, student
        assert parse(server.documents[f"{base}/datasets/{quote(student)}"]) | key[student] == expected


def population(size, mean, sd):
    return {"name": "values", "size": size, "mean": mean, "sd": sd}


def permutation(first, second, alternative):
    return {"type": "permutation", "first": first, "second": second, "alternative": alternative}


def bootstrap(sample, confidence):
    return {"type": "bootstrap", "sample": sample, "confidence": confidence}


def assignment_of(name, resamples, designs):
    exercises = [
        {"number": 300 - i, "question": "?", "resamples": resamples, "design": design}
        for i, design in enumerate(designs)
    ]
    return {"name": name, "exercises": exercises}


# The demo assignment, for a class of a thousand.
students = [f"s{n}" for n in range(1000)]
run_course(json.loads((DEMO / "week-3.json").read_text()), students, ["s999"])

# Values so close together that many resamples tie.
close = [population(7, -0.01, 0.02), population(4, 0, 0.01)]
designs = [permutation(*close, alternative) for alternative in ["two_sided", "greater", "less"]]
designs += [bootstrap(close[0], confidence) for confidence in [0.01, 50, 90, 99.99]]
run_course(assignment_of("ties", 200, designs), ["ann", "Zoë B"], ["ann", "Zoë B"])

# The largest groups and values, and then the most resamples.
huge = [population(100_000, 10**9, 10**9), population(100_000, -(10**9), 10**9)]
designs = [permutation(*huge, "two_sided"), bootstrap(huge[0], 95)]
run_course(assignment_of("large", 99, designs), ["ann"], [])
designs = [permutation(*close, "two_sided"), bootstrap(close[0], 95)]
run_course(assignment_of("long", 10_000_000, designs), ["ann"], [])

# These answers would take hours. Neither a refusal nor the close has to wait for them.
deal(assignment_of("slow", 10_000_000, [permutation(*huge, "two_sided")]), ["ann"])
dealer("publish", exit_code=1, timeout=20)
with subprocess.Popen(command_line("publish", "--close")) as publishing:
    deadline = time.monotonic() + 20
    while "slow" not in server.closed and time.monotonic() < deadline:
        time.sleep(0.05)
    publishing.kill()
assert "slow" in server.closed
