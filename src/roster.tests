import json
import ./samples { meeting, school, step }
import ./timetable { Meeting }

test "classes clash when they share a moment, and not when one ends as the other starts" {
  expect meeting("mon9-12").overlaps(meeting(each("mon9-12", "mon8-10", "mon10-11", "mon8-13")))
  expect not meeting("mon9-12").overlaps(meeting(each("mon12-14", "mon7-9", "tue9-12")))
}

test "a full section takes one more only if its instructor allows it" {
  var roster = school(["A 1 mon9-12 ana", "B 1+ tue9-12 bo", "C 0 wed9-12"])
  expect not roster.allows(step("cy+A")) and not roster.allows(step("cy+C"))
  roster.apply(step("cy+B"))
  expect roster.holds("cy", "B") and not roster.allows(step("dee+B"))
}

test "a student can't be added until the class that clashes is dropped" {
  var roster = school(["A 5 mon9-12,thu9-12 ana", "B 5 tue9-12,thu11-13"])
  expect not roster.allows(step("ana+B"))
  roster.apply(step("ana-A"))
  roster.apply(step("ana+B"))
  expect roster.sections_of("ana") == ["B"]
}

test "a step has to change something, in a section that exists" {
  expect not school(["A 5 mon9-12 ana"]).allows(step(each("ana+A", "bo-A", "ana+Z", "ana-Z")))
}

test "a roster is read from the server's JSON" {
  text = `
    {"sections": {"A": {"capacity": 2, "students": ["ana"],
      "meetings": [{"day": "mon", "start": "09:00", "end": "12:00"}]}}}
    `
  expect json.decode<Roster>(text) == school(["A 2 mon9-12 ana"])

  // Taking any of these for an empty list or a free hour would hide a clash or a full section.
  (good, bad) = each(
    ("12:00", "09:00"),
    ("mon", "Monday"),
    ("meetings", "times"),
    ("students", "people"),
    (": 2,", ": -2,"),
  )
  expect json.decode<Roster>(text.replace(good, bad)) fails json.Error { .. }
}

fn read_meeting(day: Str, start: Str, end: Str) -> Meeting? {
  json.try_decode<Meeting>(
    json.object().put("day", day).put("start", start).put("end", end).finish()
  )
}

test "a meeting is read exactly when it ends after it starts, and by midnight" {
  // The first six are in order, and the rest are too late or aren't times.
  times: [Str] = [
    "00:00", "00:00:00.001", "00:24", "21:00", "23:59:59.999", "24:00", "24:00:00.001", "24:00:01",
    "24:01", "24:24", "25:00", "24", "24:", "24:0", "24:00 ", "",
  ]
  (start, end) = (each(0..times.size), each(0..times.size))
  expect (read_meeting("fri", times[start], times[end]) is not none) == (start < end < 6)
}

test "a class that ends at midnight clashes with the rest of its day, and not with the next" {
  late = read_meeting("fri", "21:00", each("24:00", "24:00:00", "24:00:00.000"))
    else panic("that's a meeting")
  (day, start, end, clashes) = each(
    ("fri", "23:59:59.999", "24:00", true),
    ("fri", "00:00", "24:00", true),
    ("fri", "22:00", "23:00", true),
    ("fri", "00:00", "21:00", false),
    ("sat", "00:00", "24:00", false),
    ("thu", "21:00", "24:00", false),
  )
  other = read_meeting(day, start, end) else panic("that's a meeting")
  expect late.overlaps(other) == clashes and other.overlaps(late) == clashes
}
