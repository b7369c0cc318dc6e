// Who is in which section, and the rule that says which adds are safe.
import json { Json }
import ./timetable { Meeting }

pub data Section is Json {
  capacity: Size,
  allows_extra_place: Bool = false,  // The instructor lends one more place during a swap.
  meetings: List<Meeting>,
  students: Set<Text>,
}

// The most students that the section may ever be brought to, even for a moment.
pub fn Section.permitted_size(self) -> Int {
  if @allows_extra_place { @capacity + 1 } else { @capacity }
}

// The ordinary places that are free. It's negative if the section is over its capacity.
pub fn Section.vacancies(self) -> Int { @capacity - @students.size }

pub fn Section.clashes_with(self, other: Section) -> Bool {
  @meetings.any(mine => other.meetings.any(theirs => mine.overlaps(theirs)))
}

pub type Action = add | drop

// The one kind of change that the server can make.
pub data Step { action: Action, student: Text, section: Text }

pub data Roster is Json { sections: Map<Text, Section> }

// Ties go to the earlier section, and rosters are compared, so the server's order mustn't get in. A
// section's students are only ever looked up or counted.
pub fn Roster.in_standard_order(take self) -> Roster {
  var sections = (take @sections).into_list()
  sections.sort_by(listed => listed.0[..])
  for edit listed in sections {
    listed.1.meetings.sort_by(it => (Int(it.day), it.start, it.end.ms_since_midnight()))
  }

  Roster { sections: Map.of_pairs(sections) }
}

pub fn Roster.holds(self, student: Str, section: Str) -> Bool {
  @sections.get(section) is some(found) and found.students.has(student)
}

pub fn Roster.sections_of(self, student: Str) -> List<Text> {
  @sections.filter_map((id, section) => if section.students.has(student) { id } else { none })
}

pub fn Roster.has_vacancy(self, section: Str) -> Bool {
  @sections.get(section) is some(found) and found.vacancies() > 0
}

pub fn Roster.is_over_capacity(self, section: Str) -> Bool {
  claim result == (@sections.get(section) is some(found) and found.students.size > found.capacity)

  @sections.get(section) is some(found) and found.vacancies() < 0
}

pub fn Roster.clash(self, first: Str, second: Str) -> Bool {
  @sections.get(first) is some(a) and @sections.get(second) is some(b) and a.clashes_with(b)
}

// Staff can enroll a student in spite of a clash or a full section, but this program can't. So a
// drop from such a section can't be undone. Planning goes by this, and counts on no extra place.
pub fn Roster.could_rejoin_within_capacity(self, student: Str, section: Str) -> Bool {
  claim if @sections.get(section) is some(left) {
    result
      == (left.students.size <= left.capacity and every id, other in @sections {
        if id != section and other.students.has(student) { not meet_at_once(other, left) }
      })
  }

  not @is_over_capacity(section) and not @has_clash(student, section)
}

// Whether one of its students could be added again just after a drop, if need be in its extra
// place. A take-up goes by this, since it may find that place in use.
pub fn Roster.could_rejoin_with_extra_place(self, student: Str, section: Str) -> Bool {
  claim if @sections.get(section) is some(left) {
    result
      == (left.students.size <= left.capacity + if left.allows_extra_place { 1 } else { 0 }
        and every id, other in @sections {
          if id != section and other.students.has(student) { not meet_at_once(other, left) }
        })
  }

  @sections.get(section) is some(found)
    and found.students.size <= found.permitted_size()
    and not @has_clash(student, section)
}

pub fn Roster.has_clash(self, student: Str, section: Str) -> Bool {
  @sections_of(student).any(other => other != section and @clash(other, section))
}

pub fn Roster.shows_done(self, step: Step) -> Bool {
  @holds(step.student, step.section) == (step.action is :add)
}

// Whether somebody in both sections would have to be in two places at once.
pub spec fn meet_at_once(a: Section, b: Section) -> Bool {
  any mine in a.meetings {
    any theirs in b.meetings { mine.overlaps(theirs) }
  }
}

// The rules for an add: there's a place for the student, who is free whenever the section meets.
pub spec fn Roster.is_safe_add(self, student: Str, id: Str) -> Bool {
  @sections.get(id) is some(section)
    and section.students.size + 1
      <= section.capacity + if section.allows_extra_place { 1 } else { 0 }
    and every _, other in @sections {
      if other.students.has(student) { not meet_at_once(other, section) }
    }
}

pub fn Roster.allows(self, step: Step) -> Bool {
  claim if step.action is :add {
    result == (@is_safe_add(step.student, step.section) and not @holds(step.student, step.section))
  }

  claim if step.action is :drop { result == @holds(step.student, step.section) }

  section = @sections.get(step.section) else return false
  match step.action {
    :drop => section.students.has(step.student)
    :add => not section.students.has(step.student)
      and section.students.size < section.permitted_size()
      and @sections.all((_, other) => {
        not (other.students.has(step.student) and other.clashes_with(section))
      })
  }
}

// Records a step that has been taken.
pub fn Roster.apply(edit self, step: Step) {
  require @allows(step)

  // It changes that one enrollment, and no other.
  claim @shows_done(step)
  claim every student: Text, id: Text {
    student == step.student and id == step.section
      or @holds(student, id) == (old self).holds(student, id)
  }

  // A section that grows is at most one over its capacity, and then only with permission.
  claim every id, section in @sections {
    if section.students.size > max((old @sections)[id].students.size, section.capacity) {
      section.allows_extra_place and section.students.size == section.capacity + 1
    }
  }

  // Whoever has two classes at once had both of them before.
  claim every student: Text, a: Text, b: Text {
    if a != b
        and @holds(student, a)
        and @holds(student, b)
        and meet_at_once(@sections[a], @sections[b]) {
      (old self).holds(student, a) and (old self).holds(student, b)
    }
  }

  edit section = @sections[step.section]
  match step.action {
    :add => section.students.add(step.student)
    :drop => section.students.swap_remove(step.student)
  }
}
