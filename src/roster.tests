import json
import ./samples { meeting, school, step }

test "classes clash when they share a moment, and not when one ends as the other starts" {
  expect meeting("mon9-12").overlaps(meeting(each("mon9-12", "mon8-10", "mon10-11", "mon8-13")))
  expect not meeting("mon9-12").overlaps(meeting(each("mon12-14", "mon7-9", "tue9-12")))
}

test "a full section takes one more only if its instructor allows it" {
  var roster = school(["A 1 mon9-12 ana", "B 1+ tue9-12 bo", "C 0 wed9-12"])
  expect not roster.allows(step("cy+A")) and not roster.allows(step("cy+C"))
  roster.apply(step("cy+B"))
  expect roster.holds("cy", "B") and not roster.allows(step("dee+B"))
}

test "a student can't be added until the class that clashes is dropped" {
  var roster = school(["A 5 mon9-12,thu9-12 ana", "B 5 tue9-12,thu11-13"])
  expect not roster.allows(step("ana+B"))
  roster.apply(step("ana-A"))
  roster.apply(step("ana+B"))
  expect roster.sections_of("ana") == ["B"]
}

test "a step has to change something, in a section that exists" {
  expect not school(["A 5 mon9-12 ana"]).allows(step(each("ana+A", "bo-A", "ana+Z", "ana-Z")))
}

test "a roster is read from the server's JSON" {
  text = `
    {"sections": {"A": {"capacity": 2, "students": ["ana"],
      "meetings": [{"day": "mon", "start": "09:00", "end": "12:00"}]}}}
    `
  expect json.decode<Roster>(text) == school(["A 2 mon9-12 ana"])

  // Taking any of these for an empty list or a free hour would hide a clash or a full section.
  (good, bad) = each(
    ("12:00", "09:00"),
    ("mon", "Monday"),
    ("meetings", "times"),
    ("students", "people"),
    (": 2,", ": -2,"),
  )
  expect json.decode<Roster>(text.replace(good, bad)) fails json.Error { .. }
}
