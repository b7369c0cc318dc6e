// Carries out one swap on the server, and walks it back if a step fails. Taking up an earlier run's
// swap is a walk back too, in which a `TakeUp` chooses the moves.
//
// It works in rounds: take steps until they're all done or one isn't confirmed, then read the
// roster and decide afresh. So nothing rests on a guess about what an unanswered call did.
import tasks
import ./ordering { Caution, Obstacle }
import ./planner { Swap }
import ./registrar { Registrar }
import ./requests { Move }
import ./retreat { NamedSection }
import ./roster { Roster, Step }
import ./take_up { TakeUp }

const max_tries = 4

// A busy server may ask for no wait at all, which would use up a step's tries at once.
table least_wait(tries_made: Int) -> Duration {
  1    => 1s
  2    => 2s
  3    => 4s
  else => 0s  // No try is left.
}

// Students are between places, so this waits out a longer outage than the rest of the program does.
const patience = 5m

// Why a swap was walked back.
pub type Setback =
  | refused(Step, Text)
  | failed(Step, Text)
  | blocked(student: Text, Obstacle)  // Someone else changed an enrollment.
  | withheld(student: Text)  // After such a change, a refused student would have to go first.
  | interrupted  // An earlier run didn't get to the end of it.

// The student whose move it was.
pub fn Setback.student(self) -> Text? {
  match self {
    :refused(step, _) | :failed(step, _) => step.student
    :blocked(student, _) | :withheld(student) => student
    :interrupted => none
  }
}

// `roster` was read after the last step. `server_failed` is about any step, in either direction.
pub data Outcome {
  roster: Roster,
  setback: Setback? = none,
  server_failed: Bool = false,
  refused: Set<Text> = Set(),         // students for whom an add has had a 409 in this swap
  unmended: List<NamedSection> = [],  // those that a take-up has had to leave to staff
}

pub fn Outcome.sections_to_help(self, swap: Swap) -> List<NamedSection> {
  claim every section: NamedSection {
    result.has(section)
      == (section.cause is :extra_place and swap.borrowed_places(@roster).has(section.id)
        or @unmended.has(section))
  }

  borrowed = swap.borrowed_places(@roster).map(id => NamedSection { id, cause: :extra_place })
  Set.of(borrowed + @unmended).keys()
}

pub spec fn Outcome.needs_staff(self, swap: Swap) -> Bool {
  (any request in swap.requests { request.standing(@roster) is :stranded })
    or @sections_to_help(swap).size > 0
}

// Whether the set has everyone for whom the server has refused an add.
pub spec fn has_noted_refusals(refused: Set<Text>) -> Bool {
  every Registrar.send(_, step, _) returned reply {
    if step.action is :add and reply is :refused(_) { refused.has(step.student) }
  }
}

// How often a step has been sent, and why the last time didn't do.
type Tries { count: Int = 0, problem: Text = not_shown }

const not_shown = "the server confirms it, but its roster doesn't show it"

type Progress {
  outcome: Outcome,
  refused_earlier: Set<Text> = Set(),
  take_up: TakeUp? = none,          // if an earlier run began the swap
  tries: Map<Step, Tries> = Map(),  // since the last setback, which may call for a step again
  given_up: Set<Step> = Set(),
  confirmed: Map<(Text, Text), Step> = Map(),  // the last for each student and section
}

spec fn Progress.spares(self, swap: Swap, student: Text) -> Bool {
  @take_up is some(take_up) and take_up.spares(swap, @outcome.roster, student)
}

spec fn Progress.leaves_alone(self, student: Text) -> Bool {
  @take_up is some(take_up) and take_up.terms.left_alone.has(student)
}

// `settle` is longer than the server can take to act on a call and show that in a read. This fails
// if the roster can't be read, and nothing is then known of where the swap's students are.
pub fn carry_out(
  server: Registrar,
  settle: Duration,
  roster: Roster,
  swap: Swap,
  refused_earlier: Set<Text>,
) -> Outcome {
  claim before drive(_, _, driven, start) {
    driven == swap and identical(start.outcome.roster, roster)
  }

  claim before drive(_, _, _, start) { start.refused_earlier == refused_earlier }
  claim if succeeds {
    has_noted_refusals(result.refused) and result.unmended.is_empty()
  }

  claim if succeeds { last drive returned outcome and identical(result, outcome) }

  drive(server, settle, swap, Progress { outcome: Outcome { roster }, refused_earlier })
}

// Puts right what an earlier run did of `swap`.
pub fn take_up(
  server: Registrar,
  settle: Duration,
  roster: Roster,
  swap: Swap,
  known: TakeUp,
) -> Outcome {
  claim before drive(_, _, driven, start) {
    driven == swap and identical(start.outcome.roster, roster)
  }

  claim before drive(_, _, _, start) { start.take_up is some(it) and identical(it, known) }
  claim if succeeds { has_noted_refusals(result.refused) }
  claim if succeeds { last drive returned outcome and identical(result, outcome) }

  // The swap wasn't finished as planned, so it mustn't be called done.
  claim if succeeds { result.setback is not none }

  outcome = Outcome { roster, setback: :interrupted }
  drive(server, settle, swap, Progress { outcome, take_up: known })
}

fn drive(server: Registrar, settle: Duration, swap: Swap, start: Progress) -> Outcome {
  proved require start.take_up is none or start.outcome.setback is not none

  // A student is only ever added to, or dropped from, a section that their own row names.
  claim before send_checked(_, _, step) {
    any request in swap.requests { request.concerns(step) }
  }

  // Nobody who was refused before this swap is dropped first.
  claim before send_checked(_, roster, step) {
    if start.refused_earlier.has(step.student) { swap.leaves_a_place(roster, step) }
  }

  // The outcome has everyone who is refused in it.
  claim if succeeds { has_noted_refusals(result.refused) }

  // A take-up drops nobody first with no way back, and moves nobody who is to be left alone.
  claim before send_checked(_, roster, step) {
    if start.take_up is some(known) {
      not known.spares(swap, start.outcome.roster, step.student)
        and (swap.leaves_a_place(roster, step)
          or roster.could_rejoin_with_extra_place(step.student, step.section))
    }
  }

  claim if succeeds and start.take_up is none { result.unmended == start.outcome.unmended }

  // The outcome's roster is the server's, and was read after the last step.
  claim if succeeds {
    after send_checked(_, _, _) returned _ { Registrar.read_roster returned _ }
  }

  claim if succeeds {
    not send_checked called and identical(result.roster, start.outcome.roster)
      or last Registrar.read_roster returned latest and identical(result.roster, latest)
  }

  // A swap is only called done if it had no setback, and all of its students have moved.
  claim if succeeds and result.setback is none { start.outcome.setback is none }
  claim if succeeds and result.setback is none {
    every request in swap.requests { request.standing(result.roster) is :moved }
  }

  var progress = copy start
  loop {
    invariant has_noted_refusals(progress.outcome.refused)
    invariant (progress.take_up is none) == (start.take_up is none)
    invariant if start.take_up is some(known) {
      progress.outcome.setback is not none and every student: Text {
        if known.spares(swap, start.outcome.roster, student) { progress.spares(swap, student) }
      }
    }

    progress.notice_block(swap)
    moves = progress.aim(swap)
    if ordering.next_step(progress.outcome.roster, moves) is none {
      return progress.final_outcome()
    }

    refusal = progress.take_steps(server, settle, moves)
    progress.outcome.roster = await_settled_roster(server, settle, progress.confirmed.values())

    // A step can be refused because someone else has just taken it.
    if refusal is some((step, setback)) and not progress.outcome.roster.shows_done(step) {
      progress.give_up(step, setback)
    }
  }
}

// A read that contradicts a confirmed step may be lagging. One after the settle time can't be, so
// that one is believed whatever it shows.
fn await_settled_roster(server: Registrar, settle: Duration, confirmed: [Step]) -> Roster {
  claim if succeeds {
    last Registrar.read_roster returned latest and identical(result, latest)
  }

  claim if succeeds {
    (every step in confirmed { result.shows_done(step) }) or await_roster.calls.size == 2
  }

  roster = await_roster(server)
  if confirmed.all(step => roster.shows_done(step)) { return roster }

  _ = tasks.sleep(settle)
  await_roster(server)
}

// Giving up would leave students between places, so no answer is taken as final, not even a 4xx or
// a page that isn't a roster.
fn await_roster(server: Registrar) -> Roster {
  claim if succeeds {
    last Registrar.read_roster returned latest and identical(result, latest)
  }

  deadline = Clock.monotonic() + patience
  var limit = 30s  // It's short at first, so that a call that's lost is soon made again.
  loop {
    return server.read_roster(limit) catch e {
      pause = max(e.wait(), 5s)
      limit = deadline - Clock.monotonic() - pause
      if limit < 10s { fail e }  // A shorter try could time out, and hide this cause.
      _ = tasks.sleep(pause)
      continue
    }
  }
}

// Someone else may have changed an enrollment, so that the swap's own moves no longer fit.
fn Progress.notice_block(edit self, swap: Swap) {
  if @outcome.setback is not none { return }
  moves = swap.moves()
  (at, obstacle) = ordering.first_obstacle(@outcome.roster, moves) else return
  @outcome.setback = :blocked(moves[at].student, obstacle)
  @tries.clear()
}

// Returns the moves to make now: the swap's own until there's a setback, and the way back after.
fn Progress.aim(edit self, swap: Swap) -> List<Move> {
  claim every move in result { swap.covers(move) }
  claim (@take_up is none) == (old @take_up is none)
  claim if old @outcome.setback is not none {
    (every move in result { not @leaves_alone(move.student) }) and every student: Text {
      if (old self).spares(swap, student) { @leaves_alone(student) }
    }
  }

  if @outcome.setback is none { return swap.moves() }

  caution = @caution()
  if edit @take_up is some(take_up) {
    take_up.way_back(@outcome.roster, swap, @given_up, caution)
  } else {
    retreat.plan(@outcome.roster, swap, @given_up, caution).moves
  }
}

fn Progress.final_outcome(take self) -> Outcome {
  if @take_up is some(take_up) { @outcome.unmended = take_up.unmended(@outcome.roster) }
  take @outcome
}

fn Progress.caution(self) -> Caution {
  Caution {
    refused_earlier: @refused_earlier,
    refused_in_swap: @outcome.refused,
    needs_way_back: @take_up is not none,
  }
}

fn Progress.give_up(edit self, step: Step, setback: Setback) {
  @given_up.add(step)
  @tries.clear()
  if setback is :failed(_, _) { @outcome.server_failed = true }
  if @outcome.setback is none { @outcome.setback = setback }
}

// Stops at the first step that isn't confirmed, and returns it if it's no use trying it again.
fn Progress.take_steps(
  edit self,
  server: Registrar,
  settle: Duration,
  moves: [Move],
) -> (Step, Setback)? {
  claim before send_checked(_, _, step) {
    any move in moves { step == move.add() or step == move.drop() }
  }

  claim before send_checked(_, roster, step) {
    if ordering.drops_first(roster, moves, step) {
      not (old @refused_earlier).has(step.student)
        and (old @take_up is none
          or roster.could_rejoin_with_extra_place(step.student, step.section))
    }
  }

  claim has_noted_refusals(@outcome.refused) and @outcome.refused.has_all(old @outcome.refused)
  claim (@take_up is none) == (old @take_up is none)
  claim every student: Text { @leaves_alone(student) == (old self).leaves_alone(student) }

  caution = @caution()
  while ordering.next_step(@outcome.roster, moves, caution) is some(step) {
    if caution.forbids(@outcome.roster, moves, step) { return (step, :withheld(step.student)) }
    if edit @take_up is some(take_up) { take_up.prepare_for(step, @outcome.roster, moves) }
    edit tries = @tries.get_or_insert(step, Tries {})
    if tries.count == max_tries { return (step, :failed(step, tries.problem)) }
    tries = Tries { count: tries.count + 1 }

    match send_checked(server, @outcome.roster, step) {
      :done => {
        @outcome.roster.apply(step)
        @confirmed[(step.student, step.section)] = step
      }
      :refused(why) => {
        if step.action is :add { @outcome.refused.add(step.student) }
        return (step, :refused(step, why))
      }
      :rejected(why) => return (step, :failed(step, why))
      :busy(why, retry_after) => {
        tries.problem = why
        _ = tasks.sleep(max(retry_after else (5s * tries.count), least_wait(tries.count)))
        break
      }
      :unclear(why) => {
        // Until this wait is over, the step could still happen, and undo whatever we did next.
        tries.problem = why
        _ = tasks.sleep(settle)
        break
      }
    }
  }

  none
}

// Every add and drop goes through here.
fn send_checked(server: Registrar, roster: Roster, step: Step) -> registrar.Reply {
  proved require roster.allows(step)
  claim before Registrar.send(_, sent, takes_extra_place) {
    sent == step
      and if step.action is :add and takes_extra_place {
        roster.sections[step.section].allows_extra_place
      }
  }

  server.send(step, takes_extra_place: not roster.has_vacancy(step.section))
}
