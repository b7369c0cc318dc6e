#!/usr/bin/env python3
# Runs the built program over a real socket, against the demo's server: first on the demo's own
# files, then with a stranded student, and then on large schools.
import copy
import json
import os
import pathlib
import random
import subprocess
import sys
import threading
import time
import unittest.mock

demo = pathlib.Path(__file__).resolve().parent.parent / "demo"
sys.dont_write_bytecode = True
sys.path.insert(0, str(demo))
import registrar

server = registrar.Registrar({}, int(os.environ["PORT"]))
threading.Thread(target=server.serve_forever, daemon=True).start()


def command(*arguments, has_server=True):
    settings = {"HOME": os.getcwd()}
    if has_server:
        settings |= {"REGISTRAR_URL": f"http://127.0.0.1:{server.server_port}", "REGISTRAR_TOKEN": "placeholder-token"}
    return subprocess.run([os.environ["PROGRAM"], *arguments], env=settings, capture_output=True, text=True)


def swaps(*arguments, has_server=True):
    began = time.monotonic()
    run = command(*arguments, has_server=has_server)
    assert (run.returncode, run.stderr) == (0, ""), run
    print(f"{arguments[0]}, {time.monotonic() - began:.1f} s: {run.stdout.splitlines()[-1]}")
    return run.stdout


def timetables():
    held = {}
    for name, section in server.sections.items():
        for student in section["students"]:
            held.setdefault(student, set()).add(name)
    return held


def try_the_demo():
    server.sections = json.loads((demo / "sections.json").read_text())["sections"]
    before = copy.deepcopy(server.sections)
    assert "add ana to STUDIO-B (extra place)" in swaps("plan", demo / "requests.csv")
    assert server.sections == before

    report = swaps("run", demo / "requests.csv")
    assert report in (demo.parent / "README.md").read_text().replace("\n    ", "\n"), report
    assert timetables()["dee"] == {"STUDIO-C", "LECTURE-2", "WOOD-2"}
    assert pathlib.Path(".local/state/swaps").stat().st_mode & 0o777 == 0o700


def try_a_stranded_student():
    def section(day, student):
        return {"capacity": 1, "students": [student], "meetings": [{"day": day, "start": "21:00", "end": "24:00"}]}

    server.sections = {"A": section("mon", "ana"), "B": section("tue", "bo")}
    pathlib.Path("trade.csv").write_text("student,from,to\nana,A,B\nbo,B,A\n")
    with unittest.mock.patch.object(server, "change", refusing_adds_for_ana(server.change)):
        for _ in range(2):
            run = command("run", "trade.csv")
            assert run.returncode == 1 and run.stdout.endswith("\nNeeds staff help: ana\n"), run

    assert server.refusals == ["on hold"] * 2, server.refusals
    server.refusals.clear()
    assert pathlib.Path(".local/state/swaps/stranded.json").stat().st_mode & 0o777 == 0o600
    assert swaps("clear", "ana", has_server=False) == "cleared ana\n"
    assert "  moved bo: B -> A\n" in swaps("run", "trade.csv")


def refusing_adds_for_ana(change):
    def refuse(action, student, **rest):
        return "on hold" if (action, student) == ("add", "ana") else change(action, student, **rest)

    return refuse


def make_school(courses, students_per_course, rng, single_share=0.3):
    """Returns the requests. Each course has 3 lectures and 12 workshops, nearly all of them full."""
    server.sections, rows = {}, []
    for course in range(courses):
        lectures = [f"C{course}-L{n}" for n in range(3)]
        workshops = [f"C{course}-W{n}" for n in range(12)]
        for name in lectures + workshops:
            hour = 8 if name in lectures else rng.choice([9, 13])
            day = rng.choice(["mon", "tue", "wed", "thu", "fri"])
            meeting = {"day": day, "start": f"{hour:02}:00", "end": f"{hour + 2:02}:00"}
            server.sections[name] = {"meetings": [meeting], "students": [], "allows_extra_place": rng.random() < 0.3}

        for number in range(students_per_course):
            student = f"s{course}-{number}"
            lecture, new_lecture = rng.sample(lectures, 2)
            workshop = rng.choice(workshops)
            new_workshop = rng.choice([name for name in workshops[: rng.randint(2, 12)] if name != workshop])
            server.sections[lecture]["students"].append(student)
            server.sections[workshop]["students"].append(student)
            kind = rng.random()
            if kind < single_share:
                rows.append([student, workshop, new_workshop])
            elif kind < 0.5:
                rows.append([student, lecture, new_lecture, workshop, new_workshop])

    for section in server.sections.values():
        section["capacity"] = len(section["students"]) + (rng.random() < 0.1)
    rng.shuffle(rows)
    return rows


def save_large(rows):
    lines = ["student,from,to,paired_from,paired_to"] + [",".join(row) for row in rows]
    pathlib.Path("large.csv").write_text("\n".join(lines))


def plan_in_time(*options):
    began = time.monotonic()
    plan = swaps("plan", "large.csv", *options)
    assert time.monotonic() - began < 10
    return plan


def moved_in(plan):
    return {line.split()[1].rstrip(":") for line in plan.splitlines() if line.startswith("  move ")}


def try_a_large_school(*options):
    rows = make_school(courses=20, students_per_course=250, rng=random.Random(1))
    save_large(rows)
    expected = timetables()
    plan = plan_in_time(*options)
    planned = plan.count("\n  move ")
    server.sections = dict(random.Random(4).sample(list(server.sections.items()), len(server.sections)))
    report = swaps("run", "large.csv", *options)

    moved = {line.split()[1].rstrip(":") for line in report.splitlines() if line.startswith("  moved ")}
    for student, *sections in rows:
        if student in moved:
            expected[student] = expected[student] - set(sections[0::2]) | set(sections[1::2])
    assert timetables() == expected and moved == moved_in(plan)
    assert len(moved) == planned > len(rows) / 4
    assert all(len(section["students"]) <= section["capacity"] for section in server.sections.values())
    assert swaps("run", "large.csv", *options).count("Already in place ") == planned


def try_limiting_a_large_school():
    save_large(make_school(courses=20, students_per_course=250, rng=random.Random(1)))
    before = timetables()
    plan = plan_in_time("--limit", "200")
    report = swaps("run", "large.csv", "--limit", "200")
    moved = {student for student, held in timetables().items() if held != before[student]}
    assert moved == moved_in(plan) and 190 < len(moved) <= 200
    assert not_moved_in(report) == not_moved_in(plan)
    assert ": left for a later run by --limit\n" in report


def not_moved_in(report):
    return [line for line in report.splitlines() if line.startswith("Not moved ")]


def try_a_large_plain_school():
    """The plan is the largest if no cycle of further and undone moves gains a student."""
    rows = make_school(courses=20, students_per_course=250, rng=random.Random(2), single_share=0.5)
    for name, section in server.sections.items():
        if "-L" in name:
            section["meetings"] = []  # Nobody has a clash, so everyone is plain.
    save_large(rows)
    moved = moved_in(plan_in_time("--most"))

    free = {name: section["capacity"] - len(section["students"]) for name, section in server.sections.items()}
    for student, old, new in rows:
        if student in moved:
            free[old] += 1
            free[new] -= 1
    assert min(free.values()) >= 0

    ways = {(new, old, -1) if student in moved else (old, new, 1) for student, old, new in rows}
    ways |= {("vacancy", name, 0) for name in free} | {(name, "vacancy", 0) for name in free if free[name]}
    gains = dict.fromkeys([*free, "vacancy"], 0)
    for _ in range(len(gains) + 1):
        before = dict(gains)
        for start, end, gain in ways:
            gains[end] = max(gains[end], gains[start] + gain)
    assert gains == before


def try_protecting_a_large_school():
    """Its pairs lead all over the school, which is the most work for the search."""
    rng = random.Random(3)
    rows = make_school(courses=20, students_per_course=250, rng=rng)
    for row in rows:
        for at in range(2, len(row), 2):
            while row[at].split("-")[0] == row[1].split("-")[0]:
                row[at] = f"C{rng.randrange(20)}-{row[at].split('-')[1]}"
    save_large(rows)

    # The time is only printed, since the tests' build is too slow here for a steady margin.
    plan = swaps("plan", "large.csv", "--most", "--protect", "30")
    by_row_order = moved_in(swaps("plan", "large.csv"))
    assert by_row_order & {row[0] for row in rows[:29]} <= moved_in(plan)
    assert len(moved_in(plan)) >= len(by_row_order)
    assert f"\nStudents moved: {len(moved_in(plan))} with --most, {len(by_row_order)} without.\n" in plan


try_the_demo()
try_a_stranded_student()
try_a_large_school()
try_a_large_school("--most")
try_limiting_a_large_school()
try_a_large_plain_school()
try_protecting_a_large_school()
assert server.refusals == [], server.refusals
