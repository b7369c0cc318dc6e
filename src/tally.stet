// How many swaps a run has ended, and who or what it has left for staff to help.
import ./planner { Swap }
import ./requests { Request }
import ./retreat { NamedSection }
import ./roster { Roster }
import ./swapping { Outcome }

pub data Tally {
  swap_count: Int = 0,
  students_to_help: List<Text> = [],
  sections_to_help: List<NamedSection> = [],
}

pub fn Tally.needs_staff(self) -> Bool {
  not @students_to_help.is_empty() or not @sections_to_help.is_empty()
}

pub fn Tally.add_swap(edit self, swap: Swap, outcome: Outcome) {
  // The list for staff gains just those who are stranded, and the sections that need help.
  claim @students_to_help
    == old @students_to_help
      + swap.requests.filter(it => it.standing(outcome.roster) is :stranded).map(it => it.student)
  claim @sections_to_help == old @sections_to_help + outcome.sections_to_help(swap)

  @swap_count += 1
  for request in swap.requests {
    if request.standing(outcome.roster) is :stranded { @students_to_help.push(request.student) }
  }

  @sections_to_help.append(outcome.sections_to_help(swap))
}

// Like `add_swap`, for a swap whose outcome couldn't be read.
pub fn Tally.add_unconfirmed(edit self, swap: Swap) {
  claim @students_to_help == old @students_to_help + swap.requests.map(it => it.student)

  @swap_count += 1
  @students_to_help.append(swap.requests.map(request => request.student))
}

// Returns the rows of those of these students who are still stranded, and hadn't been named yet.
pub fn Tally.add_stranded(edit self, remembered: [Request], roster: Roster) -> List<Request> {
  // The list for staff gains just those who are still stranded.
  claim every student: Text {
    @students_to_help.has(student)
      == ((old @students_to_help).has(student) or any request in remembered {
        request.student == student and request.standing(roster) is :stranded
      })
  }

  claim @needs_staff()
    == ((old self).needs_staff()
      or any request in remembered { request.standing(roster) is :stranded })

  var added = List<Request>()
  for request in remembered {
    if request.standing(roster) is :stranded and not @students_to_help.has(request.student) {
      @students_to_help.push(request.student)
      added.push(request)
    }
  }

  added
}
