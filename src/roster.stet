// Who is in which section, and the rule that says which adds are safe.
import json { Json }
import ./timetable { Meeting }

pub data Section is Json {
  capacity: Size,
  allows_extra_place: Bool = false,  // The instructor lends one more place during a swap.
  meetings: List<Meeting>,
  students: Set<Text>,
}

// The most students that the section may ever be brought to, even for a moment.
pub fn Section.permitted_size(self) -> Int {
  if @allows_extra_place { @capacity + 1 } else { @capacity }
}

// The ordinary places that are free. It's negative if the section is over its capacity.
pub fn Section.vacancies(self) -> Int { @capacity - @students.size }

pub fn Section.clashes_with(self, other: Section) -> Bool {
  @meetings.any(mine => other.meetings.any(theirs => mine.overlaps(theirs)))
}

pub type Action = add | drop

// The one kind of change that the server can make.
pub data Step { action: Action, student: Text, section: Text }

pub data Roster is Json { sections: Map<Text, Section> }

pub fn Roster.holds(self, student: Str, section: Str) -> Bool {
  @sections.get(section) is some(found) and found.students.has(student)
}

pub fn Roster.sections_of(self, student: Str) -> List<Text> {
  @sections.filter_map((id, section) => if section.students.has(student) { id } else { none })
}

pub fn Roster.has_vacancy(self, section: Str) -> Bool {
  @sections.get(section) is some(found) and found.vacancies() > 0
}

pub fn Roster.is_over_capacity(self, section: Str) -> Bool {
  @sections.get(section) is some(found) and found.vacancies() < 0
}

pub fn Roster.clash(self, first: Str, second: Str) -> Bool {
  @sections.get(first) is some(a) and @sections.get(second) is some(b) and a.clashes_with(b)
}

// Staff can enroll a student in spite of a clash or a full section, but this program can't. So a
// drop from such a section can't be undone.
pub fn Roster.could_rejoin(self, student: Str, section: Str) -> Bool {
  not @is_over_capacity(section) and not @has_clash(student, section)
}

pub fn Roster.has_clash(self, student: Str, section: Str) -> Bool {
  @sections_of(student).any(other => other != section and @clash(other, section))
}

pub fn Roster.shows_done(self, step: Step) -> Bool {
  @holds(step.student, step.section) == (step.action is :add)
}

pub fn Roster.allows(self, step: Step) -> Bool {
  section = @sections.get(step.section) else return false
  match step.action {
    :drop => section.students.has(step.student)
    :add => not section.students.has(step.student)
      and section.students.size < section.permitted_size()
      and @sections.all((_, other) => {
        not (other.students.has(step.student) and other.clashes_with(section))
      })
  }
}

// Records a step that has been taken.
pub fn Roster.apply(edit self, step: Step) {
  require @allows(step)

  edit section = @sections[step.section]
  match step.action {
    :add => section.students.add(step.student)
    :drop => section.students.swap_remove(step.student)
  }
}
