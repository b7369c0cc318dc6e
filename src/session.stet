// One run of the command: plan, carry out the swaps in turn, and plan again after one that fails.
import error
import io
import sockets { SignalQueue }
import tasks
import ./batch { Batch, Quota }
import ./journal { Entry, Journal, Stranded }
import ./ledger { Ledger, Waiting }
import ./most { Policy }
import ./planner { Swap }
import ./registrar { Registrar }
import ./report
import ./requests { Request }
import ./roster { Roster }
import ./swapping { Outcome }
import ./take_up { TakeUp }
import ./tally { Tally }

// How long the server may be down before the command gives up, while no swap is under way.
const patience = 30s

// The run can't go on. The text says why.
pub data Stopped { reason: Text }

pub fn unreadable_stranded(cause: Str) -> Stopped {
  Stopped { reason: "can't read the record of stranded students: {cause}" }
}

pub fn read_roster(server: Registrar) -> Roster fails Stopped {
  server.read_roster(patience) catch e {
    fail Stopped { reason: "can't read the sections: {e.operator_message()}" }
  }
}

pub fn print(text: Str) fails Stopped {
  claim if succeeds { io.printed() == text.bytes }

  io.write_stdout(text) catch e { fail Stopped { reason: "can't print the report: {e}" } }
}

unique type Session {
  server: Registrar,
  journal: Journal,
  settle: Duration,
  policy: Policy,
  quota: Quota,
  tally: Tally = Tally {},
  ledger: Ledger = Ledger(),
  roster: Roster? = none,  // the latest that was read, unless a step may have been taken since
  stranded: List<Request> = [],  // as the journal has them
  refused: Set<Text> = Set(),  // students for whom an add has had a 409
}

pub data Ending { needs_staff: Bool, stopped: Stopped? }

// Whether a swap has ended with a student stranded or a section named, or couldn't be
// checked, or an earlier run's student is still stranded.
spec fn has_left_work_for_staff() -> Bool {
  (any Tally.add_swap(_, swap, outcome) returned _ { outcome.needs_staff(swap) })
    or any Tally.add_unconfirmed(_, swap) returned _ { swap.requests.size > 0 }
    or any Tally.add_stranded(_, remembered, roster) returned _ {
      any request in remembered { request.standing(roster) is :stranded }
    }
}

// Whether a swap that this run began has ended with this student out of their original sections.
spec fn was_moved(student: Text) -> Bool {
  any swapping.carry_out(_, _, _, swap, _) returned outcome {
    any request in swap.requests {
      request.student == student and request.standing(outcome.roster) is not :original
    }
  }
}

spec fn was_seen_placed(request: Request) -> Bool {
  any Registrar.read_roster returned roster { request.standing(roster) is not :stranded }
}

spec fn were_stranded_seen_placed() -> Bool {
  any Journal.stranded returned recorded {
    if recorded is some(stranded) {
      every request in stranded.requests { was_seen_placed(request) }
    }
  }
}

spec fn Session.keeps_tally(self, before: Tally) -> Bool {
  @tally.needs_staff() == (before.needs_staff() or has_left_work_for_staff())
}

spec fn Session.keeps_count(self, before: Quota) -> Bool {
  @quota.limit == before.limit and every student: Text {
    @quota.moved.has(student) == (before.moved.has(student) or was_moved(student))
  }
}

pub fn run(
  server: Registrar,
  take opened: Journal,
  settle: Duration,
  wishes: [Request],
  policy: Policy,
  quota: Quota,
) -> Ending {
  claim result.needs_staff == has_left_work_for_staff()

  // It's held to the quota that it's given.
  claim before Session.grant_all(begun, _, _) { identical(begun.quota, quota) }

  // The report ends by saying for whom.
  claim any report.closing(tally, _, _) returned text {
    tally.needs_staff() == result.needs_staff and print(text: text) called
  }

  var session = Session { server, journal: opened, settle, policy, quota }, stopped: Stopped? = none

  // Ending at a signal could leave a student between places, so signals wait for the swap to end.
  sockets.receive_signals(
    [:int, :term, :hup],
    signals => session.grant_all(wishes, signals),
  ) catch e {
    stopped = e
  }

  session.name_stranded() catch e { stopped = stopped else e }
  waiting = session.waiting(wishes, is_complete: stopped is none)
  print(report.closing(session.tally, session.ledger, waiting)) catch e { stopped = stopped else e }
  Ending { needs_staff: session.tally.needs_staff(), stopped }
}

fn Session.grant_all(edit self, wishes: [Request], signals: SignalQueue) {
  proved require not @tally.needs_staff()
  claim @keeps_tally(old @tally)

  // Every swap is made of rows of the file, or of the one that an earlier run recorded.
  claim before swapping.carry_out(_, _, _, swap, _) { swap.is_from(wishes) }
  claim before swapping.take_up(_, _, _, swap, _) {
    any Journal.unfinished returned some(entry) { swap.is_from(entry.swap.requests) }
  }

  // Each swap is told of everyone whom the server has refused so far.
  claim before swapping.carry_out(_, _, _, _, refused) { swapping.has_noted_refusals(refused) }

  // The quota, which can't pass its limit, gains just those whom this run's own swaps have moved.
  claim @keeps_count(old @quota)

  // No swap is begun after one that needs staff.
  claim before Session.attempt(_, _, _) { not has_left_work_for_staff() }

  // Nor until each student whom an earlier run left stranded has been seen in a place.
  claim before Session.attempt(_, _, _) { were_stranded_seen_placed() }

  @recover()
  @stop_if_any_stranded()
  prove were_stranded_seen_placed()
  @plan_and_swap(wishes, signals)
}

// Picks up what earlier runs have left: their stranded students, and any unfinished swap.
fn Session.recover(edit self) {
  unfinished = @journal.unfinished() catch e {
    fail Stopped { reason: "can't read the record of an unfinished swap: {e}" }
  }

  @recall_stranded()
  if unfinished is some(entry) { @resume(entry) }
}

// Forgets those whom staff have placed. A new swap could give away a place that the others need.
fn Session.stop_if_any_stranded(edit self) {
  if @stranded.is_empty() { return }
  @update_stranded([], @refresh())
  if not @stranded.is_empty() { fail Stopped { reason: help_needed } }
}

fn Session.plan_and_swap(edit self, wishes: [Request], signals: SignalQueue) {
  claim @keeps_tally(old @tally) and @keeps_count(old @quota)
  claim before Session.attempt(_, _, _) { not has_left_work_for_staff() }
  claim before swapping.carry_out(_, _, _, swap, refused) {
    swap.is_from(wishes) and refused.has_all(old @refused) and swapping.has_noted_refusals(refused)
  }

  var roster = @refresh()
  @ledger.begin_planning(roster, wishes)

  // A request is tried until it's granted or is set aside, so this comes to an end.
  loop {
    invariant @keeps_tally(old @tally) and not has_left_work_for_staff()
    invariant @keeps_count(old @quota)
    invariant @refused.has_all(old @refused) and swapping.has_noted_refusals(@refused)

    plan = @next_plan(roster, wishes)
    if plan.swaps.is_empty() { return }
    @attempt_in_turn(plan.swaps, signals)

    // Planning again at the limit could find a smaller swap, which `plan` didn't show.
    latest = @refresh()
    if plan.is_cut_short() and latest == planner.roster_after(roster, plan.swaps) { return }
    roster = latest
  }
}

// Plans the open rows, and withholds each for which a refused student would be dropped first.
fn Session.next_plan(edit self, roster: Roster, wishes: [Request]) -> Batch {
  claim @quota.has_room_for(result.swaps)
  claim every swap in result.swaps { swap.is_from(wishes) }

  loop {
    plan = batch.plan(roster, @ledger.open_rows(wishes), @policy, @quota)
    if plan.first_risky_row(roster, @refused) is some(request) {
      @ledger.set_aside(request, :withheld)
      continue
    }

    @ledger.add_plan(roster, wishes, plan)
    return plan
  }
}

// Stops at a swap that doesn't go as planned, since later ones may count on it.
fn Session.attempt_in_turn(edit self, swaps: [Swap], signals: SignalQueue) {
  proved require @quota.has_room_for(swaps)
  claim @keeps_tally(old @tally) and @keeps_count(old @quota)
  claim if succeeds {
    not has_left_work_for_staff()
      and @refused.has_all(old @refused)
      and swapping.has_noted_refusals(@refused)
  }

  claim before Session.attempt(_, _, _) { not has_left_work_for_staff() }
  claim before swapping.carry_out(_, _, _, swap, refused) {
    swaps.has(swap) and refused.has_all(old @refused) and swapping.has_noted_refusals(refused)
  }

  for swap in swaps {
    invariant @keeps_tally(old @tally) and not has_left_work_for_staff()
    invariant @keeps_count(old @quota)
    invariant @refused.has_all(old @refused) and swapping.has_noted_refusals(@refused)
    invariant every student in @quota.moved { (old @quota).would_have(swaps, student) }

    proof batch.room_remains(old @quota, swaps, @quota, swap)
    if not @attempt(swap, signals) { return }
  }
}

fn Session.recall_stranded(edit self) {
  recorded = @journal.stranded() catch e { fail unreadable_stranded("{e}") }
  stranded = recorded else return
  if stranded.server != @server.address {
    fail Stopped { reason: "a student is stranded on {stranded.server}, so run against that first" }
  }

  @stranded = stranded.requests
}

// Remembers those of `swapped` who are stranded, and forgets anyone who no longer is.
fn Session.update_stranded(edit self, swapped: [Request], roster: Roster) {
  claim if succeeds {
    every request: Request {
      @stranded.has(request)
        == (((old @stranded).has(request) or swapped.has(request))
          and request.standing(roster) is :stranded)
    }
  }

  claim if succeeds and @stranded != old @stranded {
    any Journal.set_stranded(_, saved) returned _ {
      saved.requests == @stranded and saved.server == @server.address
    }
  }

  // Nobody is forgotten until an unfinished swap has noted that they've been placed.
  claim before Journal.set_stranded(_, saved) {
    any Journal.note_placed(_, placed) returned _ {
      every request in old @stranded { saved.requests.has(request) or placed.has(request.student) }
    }
  }

  known = @stranded + swapped.filter(request => not @stranded.has(request))
  stranded = known.filter(request => request.standing(roster) is :stranded)
  if stranded == @stranded { return }

  {
    @journal.note_placed(@stranded.filter(it => not stranded.has(it)).map(it => it.student))
    @journal.set_stranded(Stranded { server: @server.address, requests: stranded })
  } catch e {
    fail Stopped { reason: "can't record who is stranded: {e}" }
  }

  @stranded = stranded
}

fn Session.name_stranded(edit self) {
  claim @keeps_tally(old @tally)

  latest = @roster else return
  unnamed = @tally.add_stranded(@stranded, latest)
  print(report.still_stranded(unnamed, latest))
}

// Without a roster, there's no telling. A student who is named for staff has no rows here.
fn Session.waiting(self, wishes: [Request], is_complete: Bool) -> List<Waiting>? {
  unmet = @ledger.waiting(try @roster, wishes, is_complete)
  unmet.filter(row => not @tally.students_to_help.has(row.request.student))
}

fn Session.refresh(edit self) -> Roster {
  roster = read_roster(@server)
  @roster = roster
  roster
}

// Returns whether the swap went as planned.
fn Session.attempt(edit self, swap: Swap, signals: SignalQueue) -> Bool {
  proved require @quota.has_room_for([swap])
  claim @keeps_tally(old @tally)
  claim if succeeds { not has_left_work_for_staff() }
  claim @keeps_count(old @quota)
  claim every student in @quota.moved { (old @quota).would_have([swap], student) }
  claim if succeeds { swapping.has_noted_refusals(@refused) }
  claim every student in old @refused { @refused.has(student) }

  // However the swap ends, even with the server lost, it can't take the run past its limit.
  claim before swapping.carry_out(_, _, _, begun, _) { (old @quota).has_room_for([begun]) }

  // No step is taken until the swap has been saved.
  claim before swapping.carry_out(_, _, _, begun, _) {
    any Journal.begin(_, entry) returned _ { entry.swap == begun }
  }

  // It's begun on a roster that has just been read, and only if it still fits that.
  claim before swapping.carry_out(_, _, seen, begun, _) {
    last Registrar.read_roster returned read_now
      and identical(read_now, seen)
      and begun.is_ready(seen)
  }

  // It's always reported, and what's reported is what came of it.
  claim after swapping.carry_out(_, _, _, _, _) returned _ { Tally.add_swap called }
  claim after swapping.carry_out(_, _, _, begun, _) failed _ {
    Tally.add_unconfirmed(swap: begun) called
  }

  claim before Session.conclude(_, reported, outcome) {
    last swapping.carry_out(_, _, _, begun, _) returned ended
      and begun == reported
      and identical(ended, outcome)
  }

  // The read can be slow, so signals are looked for after it.
  roster = @refresh()
  if signals.next(wait: 0s) is not none { fail Stopped { reason: "stopped by a signal" } }
  if swap.outdated_request(roster) is some(request) {
    @ledger.set_aside(request, :outdated)
    return false
  }

  if planner.first_risky_row(roster, [swap], @refused) is some(request) {
    @ledger.set_aside(request, :withheld)
    return false
  }

  @journal.begin(Entry(@server.address, swap, roster)) catch e {
    fail Stopped { reason: "can't record the next swap, so it wasn't begun: {e}" }
  }

  outcome = swapping.carry_out(@server, @settle, roster, swap, @refused) catch e {
    fail @abandon(swap, e)
  }

  @quota.count(swap, outcome.roster)
  @conclude(swap, outcome)
  outcome.setback is none
}

// Keeps an earlier run's last swap if it was completed, and otherwise walks it back.
fn Session.resume(edit self, entry: Entry) {
  claim @keeps_tally(old @tally)
  claim if succeeds { swapping.has_noted_refusals(@refused) }
  claim if succeeds {
    every request in old @stranded { @stranded.has(request) or was_seen_placed(request) }
  }

  claim if entry.server == @server.address {
    Tally.add_swap called or Tally.add_unconfirmed(swap: entry.swap) called
  }

  // The take-up is told who is remembered as stranded, and who has been placed since they were.
  claim before swapping.take_up(_, _, _, _, known) {
    known.terms.left_alone.has_all(entry.placed)
      and every request in old @stranded { known.remembered.has(request.student) }
  }

  // What's reported is what came of the take-up, or a finished swap that has just been read.
  claim before Session.conclude(_, reported, outcome) {
    reported == entry.swap
      and (last swapping.take_up returned ended and identical(ended, outcome)
        or last Registrar.read_roster returned latest
          and identical(latest, outcome.roster)
          and every request in reported.requests { request.standing(latest) is :moved })
  }

  if entry.server != @server.address {
    fail Stopped { reason: "a swap is unfinished on {entry.server}, so run against that first" }
  }

  // That run's last call may still be on its way.
  Log.line("swaps: waiting {@settle} before checking on an earlier run's unfinished swap")
  _ = tasks.sleep(@settle)

  roster = @server.read_roster(patience) catch e { fail @abandon(entry.swap, e) }
  if entry.swap.requests.all(request => request.standing(roster) is :moved) {
    return @conclude(entry.swap, Outcome { roster })
  }

  known = TakeUp(entry, @stranded, roster)
  outcome = swapping.take_up(@server, @settle, roster, entry.swap, known) catch e {
    fail @abandon(entry.swap, e)
  }

  @conclude(entry.swap, outcome)
}

// The swap stays in the journal until its students have been named, and the stranded remembered.
fn Session.conclude(edit self, swap: Swap, outcome: Outcome) {
  claim @keeps_tally(old @tally)
  claim if succeeds { not @tally.needs_staff() }
  claim every student: Text {
    @refused.has(student) == ((old @refused).has(student) or outcome.refused.has(student))
  }

  claim before Journal.finish(_) { print returned _ }
  claim before Journal.finish(_) {
    any Session.update_stranded(_, swapped, seen) returned _ {
      swapped == swap.requests and identical(seen, outcome.roster)
    }
  }

  // What's counted and what's printed are both of this swap and this outcome.
  claim before print(_) {
    last Ledger.add_swap(_, added, ended) returned _ and added == swap and identical(ended, outcome)
  }

  claim before print(_) {
    last Tally.add_swap(_, added, ended) returned _ and added == swap and identical(ended, outcome)
  }

  claim before print(text) {
    last report.swap_lines(_, shown, ended) returned lines
      and shown == swap
      and identical(ended, outcome)
      and lines.join("") == text
  }

  @roster = outcome.roster
  @refused.add_all(outcome.refused)
  @ledger.add_swap(swap, outcome)
  @tally.add_swap(swap, outcome)
  text = report.swap_lines(@tally.swap_count, swap, outcome).join("")
  @update_stranded(swap.requests, outcome.roster) catch e {
    print(text)
    fail e
  }

  print(text)
  if @tally.needs_staff() and outcome.server_failed {
    fail Stopped { reason: "stopped, since the server is failing. {run_again}" }
  }

  @journal.finish() catch e {
    fail Stopped { reason: "can't clear the record of a swap: {e}" }
  }

  // Another swap could give away the place that a stranded student needs.
  if @tally.needs_staff() { fail Stopped { reason: help_needed } }

  if outcome.server_failed {
    fail Stopped { reason: "stopped, since the server is failing" }
  }
}

const help_needed = "stopped, since staff help is needed"
const run_again = "Run this again once it's back, to put the last swap right."

fn Session.abandon(edit self, swap: Swap, cause: error.Error) -> Stopped {
  claim @keeps_tally(old @tally)

  @roster = none
  @tally.add_unconfirmed(swap)
  print(report.unconfirmed_swap(@tally.swap_count, swap))
  Stopped { reason: "lost the server: {cause.operator_message()}. {run_again}" }
}
