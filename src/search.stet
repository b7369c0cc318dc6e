// Finds the other students who have to move for one request to be granted.
//
// A group of requests leaves some sections short of places. The search picks one of those, and
// tries each request that leaves it, until no section is short. With single changes that's a
// breadth-first walk, which ends at a vacancy (a chain) or at the place that the first student
// gives up (a circle). A pair can leave two sections short at once.
import ./requests { Request }
import ./roster { Roster }

// The number of groups can grow exponentially with pairs, or with requests that exclude each other,
// so a search tries only this many. Groups of single changes aren't limited in its first pass.
pub const max_groups = 2000

// A request, with its sections as positions in the roster. `frees` has those of `leaves` that
// others in the same group can count on, which excludes a drop that couldn't be undone.
data Edge { student: Text, leaves: List<Int>, frees: List<Int>, joins: List<Int> }

fn Edge.has_final_drop(self) -> Bool { @frees.size < @leaves.size }

// Only a swap's very last step may be one that can't be undone, so it has one of those at most.
fn Edge.excludes(self, other: Edge) -> Bool {
  @student == other.student or @has_final_drop() and other.has_final_drop()
}

pub type Market {
  edges: Map<Int, Edge>,     // the requests on offer, by their positions
  leavers: List<List<Int>>,  // for each section, those that free a place, earliest first
  vacancies: List<Int>,
  sections: Set<Text>,
  due: Heap<Int>,            // the requests to search for
  waiting: List<List<Int>>,  // for each section, those whose search was short of a place there
  is_waiting: Set<Int>,
}

pub fn Market.new(roster: Roster) -> Market {
  Market {
    edges: Map(),
    leavers: List.filled(roster.sections.size, List<Int>()),
    vacancies: roster.sections.map((_, section) => section.vacancies()),
    sections: Set.of(roster.sections.keys()),
    due: Heap(),
    waiting: List.filled(roster.sections.size, List<Int>()),
    is_waiting: Set(),
  }
}

fn Market.position(self, section: Str) -> Int {
  @sections.position(section) else panic("only requests for known sections are offered")
}

// Puts a request on the market, or brings it up to date.
pub fn Market.offer(edit self, roster: Roster, at: Int, request: Request) {
  leaves = request.changes.map(change => @position(change.from))
  joins = request.changes.map(change => @position(change.to))
  frees = leaves.filter(section => roster.could_rejoin(request.student, @sections.key_at(section)))
  edge = Edge { student: request.student, leaves, frees, joins }
  if @edges.get(at) == edge { return }

  @withdraw(at)
  for section in edge.frees {
    @leavers[section].insert(@leavers[section].partition_point(other => other < at), at)
    @wake(section)
  }

  @edges[at] = edge
  @due.push(at, is_earlier)
}

fn is_earlier(a: Int, b: Int) -> Bool { a < b }

// There's a new way into this section, so those who were stuck there get their turn again.
fn Market.wake(edit self, section: Int) {
  for at in replace(edit @waiting[section], []) {
    if @is_waiting.swap_remove(at) { @due.push(at, is_earlier) }
  }
}

pub fn Market.withdraw(edit self, at: Int) {
  edge = @edges.swap_remove(at) else return
  @is_waiting.swap_remove(at)
  for section in edge.frees { @leavers[section].retain(other => other != at) }
}

// Takes a group off the market, and counts the places that it fills and frees.
pub fn Market.grant(edit self, members: [Int]) {
  left = members.flat_map(at => @edges[at].leaves)
  for at in members {
    for section in @edges[at].leaves { @vacancies[section] += 1 }
    for section in @edges[at].joins { @vacancies[section] -= 1 }
    @withdraw(at)
  }

  for section in left {
    if @vacancies[section] > 0 { @wake(section) }
  }
}

// Returns a group for the earliest request that has one.
pub fn Market.next_group(edit self) -> List<Int>? {
  while @due.pop(is_earlier) is some(first) {
    if not @edges.has(first) or @is_waiting.has(first) { continue }
    var findings = Findings {}
    if @group_for(first, edit findings) is some(members) { return members }

    @is_waiting.add(first)
    for section in findings.shortages { @waiting[section].push(first) }
  }

  none
}

// How many students each section gains, in the order of the sections, and without the zeros.
type Gains = List<(Int, Int)>

fn add_gain(edit gains: Gains, section: Int, amount: Int) {
  at = gains.partition_point(gain => gain.0 < section)
  if at == gains.size or gains[at].0 != section { return gains.insert(at, (section, amount)) }
  gains[at].1 += amount
  if gains[at].1 == 0 { _ = gains.remove(at) }
}

fn gains_with(gains: Gains, edge: Edge) -> Gains {
  var sum = copy gains
  for section in edge.frees { add_gain(edit sum, section, -1) }
  for section in edge.joins { add_gain(edit sum, section, 1) }
  sum
}

fn Market.missing_places(self, gain: (Int, Int)) -> Int {
  if gain.1 > 0 { max(gain.1 - @vacancies[gain.0], 0) } else { 0 }
}

data Group { members: List<Int>, gains: Gains, missing: Int, has_pair: Bool, found_at: Int }

fn is_more_promising(a: Group, b: Group) -> Bool {
  (a.missing, a.members.size, a.found_at) < (b.missing, b.members.size, b.found_at)
}

// What the passes of one request's search have learned.
type Findings {
  shortages: Set<Int> = Set(),  // the sections where it looked for help
  rivals: Set<Int> = Set(),     // the requests that have kept another out of a group
  limited_groups: Int = 0,
}

// Returns requests that can be granted together, starting with `first`, and each of a different
// student. A pass that meets a new rival may have skipped a way around it, so another follows.
fn Market.group_for(self, first: Int, edit findings: Findings) -> List<Int>? {
  loop {
    rivals = copy findings.rivals
    if @search_pass(first, rivals, edit findings) is some(members) { return members }
    if findings.rivals.size == rivals.size or findings.limited_groups == max_groups { return none }
  }
}

fn Market.search_pass(self, first: Int, rivals: Set<Int>, edit findings: Findings) -> List<Int>? {
  // Groups with the same gains need the same help. So a later one is only followed up if it lacks
  // a rival of each earlier one. This has the rivals in each group, by its gains.
  var seen = Map<Gains, List<List<Int>>>(), queue = Heap<Group>(), found_at = 0
  var group = Group { members: [], gains: [], missing: 0, has_pair: false, found_at }
  var helpers: [Int] = [first]
  loop {
    for helper in helpers {
      edge = @edges[helper]
      has_pair = group.has_pair or edge.leaves.size > 1
      is_limited = has_pair or not rivals.is_empty()
      if is_limited and findings.limited_groups == max_groups { continue }

      gains = gains_with(group.gains, edge)
      if seen.get(gains) is some(earlier)
          and earlier.any(theirs => theirs.all(it => it == helper or group.members.has(it))) {
        continue
      }

      if group.members.first_where(it => @edges[it].excludes(edge)) is some(rival) {
        if rival != first { findings.rivals.add(rival) }
        continue
      }

      members = group.members + [helper]
      missing = gains.sum(gain => @missing_places(gain))
      if missing == 0 { return members }

      if is_limited { findings.limited_groups += 1 }
      found_at += 1
      seen.get_or_insert(gains, []).push(members.filter(it => rivals.has(it)))
      queue.push(Group { members, gains, missing, has_pair, found_at }, is_more_promising)
    }

    group = try queue.pop(is_more_promising)
    short = @hardest_shortage(group)
    findings.shortages.add(short)
    helpers = @leavers[short]
  }
}

// Starting with the section that the fewest want to leave finds a dead end soonest.
fn Market.hardest_shortage(self, group: Group) -> Int {
  short = group.gains.filter(gain => @missing_places(gain) > 0)
  (short.min_by(gain => @leavers[gain.0].size) else panic("a queued group is short of a place")).0
}
