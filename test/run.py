#!/usr/bin/env python3
# Runs the built program over a real socket, against the demo's server: first on the demo's own
# files, and then on a large school.
import copy
import json
import os
import pathlib
import random
import subprocess
import sys
import threading
import time

demo = pathlib.Path(__file__).resolve().parent.parent / "demo"
sys.dont_write_bytecode = True
sys.path.insert(0, str(demo))
import registrar

server = registrar.Registrar({}, int(os.environ["PORT"]))
threading.Thread(target=server.serve_forever, daemon=True).start()


def swaps(*arguments):
    url = f"http://127.0.0.1:{server.server_port}"
    settings = {"REGISTRAR_URL": url, "REGISTRAR_TOKEN": "placeholder-token", "HOME": os.getcwd()}
    began = time.monotonic()
    run = subprocess.run([os.environ["PROGRAM"], *arguments], env=settings, capture_output=True, text=True)
    assert (run.returncode, run.stderr) == (0, ""), run
    print(f"{arguments[0]}, {time.monotonic() - began:.1f} s: {run.stdout.splitlines()[-1]}")
    return run.stdout


def timetables():
    held = {}
    for name, section in server.sections.items():
        for student in section["students"]:
            held.setdefault(student, set()).add(name)
    return held


def try_the_demo():
    server.sections = json.loads((demo / "sections.json").read_text())["sections"]
    before = copy.deepcopy(server.sections)
    assert "add ana to STUDIO-B (extra place)" in swaps("plan", demo / "requests.csv")
    assert server.sections == before

    report = swaps("run", demo / "requests.csv")
    assert report in (demo.parent / "README.md").read_text().replace("\n    ", "\n"), report
    assert timetables()["dee"] == {"STUDIO-C", "LECTURE-2", "WOOD-2"}
    assert pathlib.Path(".local/state/swaps").stat().st_mode & 0o777 == 0o700


def make_school(courses, students_per_course, rng):
    """Returns the requests. Each course has 3 lectures and 12 workshops, nearly all of them full."""
    server.sections, rows = {}, []
    for course in range(courses):
        lectures = [f"C{course}-L{n}" for n in range(3)]
        workshops = [f"C{course}-W{n}" for n in range(12)]
        for name in lectures + workshops:
            hour = 8 if name in lectures else rng.choice([9, 13])
            day = rng.choice(["mon", "tue", "wed", "thu", "fri"])
            meeting = {"day": day, "start": f"{hour:02}:00", "end": f"{hour + 2:02}:00"}
            server.sections[name] = {"meetings": [meeting], "students": [], "allows_extra_place": rng.random() < 0.3}

        for number in range(students_per_course):
            student = f"s{course}-{number}"
            lecture, new_lecture = rng.sample(lectures, 2)
            workshop = rng.choice(workshops)
            new_workshop = rng.choice([name for name in workshops[: rng.randint(2, 12)] if name != workshop])
            server.sections[lecture]["students"].append(student)
            server.sections[workshop]["students"].append(student)
            kind = rng.random()
            if kind < 0.3:
                rows.append([student, workshop, new_workshop])
            elif kind < 0.5:
                rows.append([student, lecture, new_lecture, workshop, new_workshop])

    for section in server.sections.values():
        section["capacity"] = len(section["students"]) + (rng.random() < 0.1)
    rng.shuffle(rows)
    return rows


def try_a_large_school():
    rows = make_school(courses=20, students_per_course=250, rng=random.Random(1))
    lines = ["student,from,to,paired_from,paired_to"] + [",".join(row) for row in rows]
    pathlib.Path("large.csv").write_text("\n".join(lines))
    expected = timetables()
    planned = swaps("plan", "large.csv").count("\n  move ")
    report = swaps("run", "large.csv")

    moved = {line.split()[1].rstrip(":") for line in report.splitlines() if line.startswith("  moved ")}
    for student, *sections in rows:
        if student in moved:
            expected[student] = expected[student] - set(sections[0::2]) | set(sections[1::2])
    assert timetables() == expected
    assert len(moved) == planned > len(rows) / 4
    assert all(len(section["students"]) <= section["capacity"] for section in server.sections.values())


try_the_demo()
try_a_large_school()
assert server.refusals == [], server.refusals
