// Taking up the swap that an earlier run left unfinished. It's walked back like any other, but
// staff may have helped its students since, and what they did is to be kept.
import ./journal { Entry }
import ./ordering
import ./planner { Swap }
import ./requests { Move, Request }
import ./retreat { Terms }
import ./roster { Roster, Step }

pub type TakeUp {
  pub readonly terms: Terms,
  pub readonly remembered: Set<Text>,  // as stranded
}

// Two kinds of student are left alone. Staff may have found another class for one whose other
// sections have changed, and walking them back would then give them two. The other kind was
// remembered as stranded and has been placed, as the entry lists or as `observe` finds.
pub fn TakeUp.new(entry: Entry, stranded: [Request], roster: Roster) -> TakeUp {
  now = journal.other_sections(entry.swap, roster)
  changed = now.keys().filter(student => now.get(student) != entry.other_sections.get(student))
  TakeUp {
    terms: Terms { left_alone: Set.of(changed).union(entry.placed) },
    remembered: Set.of(stranded.map(request => request.student)),
  }
}

// Whether a take-up that begins with this roster has to leave the student alone.
pub spec fn TakeUp.spares(self, swap: Swap, roster: Roster, student: Text) -> Bool {
  @terms.left_alone.has(student)
    or @remembered.has(student) and any request in swap.requests {
      request.student == student and request.standing(roster) is not :stranded
    }
}

// Staff may still be at work, so this looks at every read.
pub fn TakeUp.observe(edit self, swap: Swap, roster: Roster) {
  claim every student: Text {
    @terms.left_alone.has(student) == (old self).spares(swap, roster, student)
  }

  for request in swap.requests {
    standing = request.standing(roster)
    if standing is :moved { @terms.kept_moved.add(request.student) }
    if standing is not :stranded and @remembered.has(request.student) {
      @terms.left_alone.add(request.student)
    }
  }
}

// A student who is dropped first from an extra place has to be able to have it back.
pub fn TakeUp.prepare_for(edit self, step: Step, roster: Roster, moves: [Move]) {
  if roster.is_over_capacity(step.section) and ordering.drops_first(roster, moves, step) {
    @terms.lent.add(step.section)
  }
}
