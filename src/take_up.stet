// Taking up the swap that an earlier run left unfinished. It's walked back like any other, but
// staff may have helped its students since, and what they did is to be kept.
import ./journal { Entry }
import ./ordering { Caution }
import ./planner { Swap }
import ./requests { Move, Request }
import ./retreat { Cause, NamedSection, Terms }
import ./roster { Roster, Step }

pub type TakeUp {
  pub readonly terms: Terms,
  pub readonly remembered: Set<Text>,  // as stranded
  avoided: List<Step> = [],            // the drops that its latest retreat had to do without
}

// Two kinds of student are left alone. Staff may have found another class for one whose other
// sections have changed, and walking them back would then give them two. The other kind was
// remembered as stranded and has been placed, as the entry lists or as `observe` finds.
pub fn TakeUp.new(entry: Entry, stranded: [Request], roster: Roster) -> TakeUp {
  now = journal.other_sections(entry.swap, roster)
  changed = now.keys().filter(student => now.get(student) != entry.other_sections.get(student))
  TakeUp {
    terms: Terms { left_alone: Set.of(changed).union(entry.placed) },
    remembered: Set.of(stranded.map(request => request.student)),
  }
}

// Whether a take-up that begins with this roster has to leave the student alone.
pub spec fn TakeUp.spares(self, swap: Swap, roster: Roster, student: Text) -> Bool {
  @terms.left_alone.has(student)
    or @remembered.has(student) and any request in swap.requests {
      request.student == student and request.standing(roster) is not :stranded
    }
}

// Staff may still be at work, so this looks at every read.
pub fn TakeUp.observe(edit self, swap: Swap, roster: Roster) {
  claim every student: Text {
    @terms.left_alone.has(student) == (old self).spares(swap, roster, student)
  }

  for request in swap.requests {
    standing = request.standing(roster)
    if standing is :moved { @terms.kept_moved.add(request.student) }
    if standing is not :stranded and @remembered.has(request.student) {
      @terms.left_alone.add(request.student)
    }
  }
}

// Returns the moves to make now, from a roster that has just been read.
pub fn TakeUp.way_back(
  edit self,
  roster: Roster,
  swap: Swap,
  failed: Set<Step>,
  caution: Caution,
) -> List<Move> {
  claim every move in result {
    swap.covers(move) and not @terms.left_alone.has(move.student)
  }

  claim every student: Text {
    @terms.left_alone.has(student) == (old self).spares(swap, roster, student)
  }

  @observe(swap, roster)
  planned = retreat.plan(roster, swap, failed, caution, @terms)
  @avoided = planned.avoided
  planned.moves
}

// A student who is dropped first from an extra place has to be able to have it back.
pub fn TakeUp.prepare_for(edit self, step: Step, roster: Roster, moves: [Move]) {
  if roster.is_over_capacity(step.section) and ordering.drops_first(roster, moves, step) {
    @terms.lent.add(step.section)
  }
}

// The sections that it leaves to staff, if it ends with this roster.
pub fn TakeUp.unmended(self, roster: Roster) -> List<NamedSection> {
  no_way_back =
    @avoided.filter(drop => not roster.could_rejoin_with_extra_place(drop.student, drop.section))
  (@terms.still_lent(roster) + no_way_back.map(drop => drop.section)).map(id => {
    cause: Cause = if roster.is_over_capacity(id) { :extra_place } else { :clash }
    NamedSection { id, cause }
  })
}
