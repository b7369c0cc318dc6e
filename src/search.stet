// Finds the other students who have to move for one request to be granted.
//
// A group of requests leaves some sections short of places. The search picks one of those, and
// tries each request that leaves it, until no section is short. With single changes that's a
// breadth-first walk, which ends at a vacancy (a chain) or at the place that the first student
// gives up (a circle). A pair can leave two sections short at once.
import splitmix
import ./requests { Request }
import ./roster { Roster }

// The number of groups can grow exponentially with pairs, or with requests that exclude each other,
// so a search tries only this many. Groups of single changes aren't limited in its first pass.
pub const max_groups = 2000

// A request, with its sections as positions in the roster. `frees` has those of `leaves` that
// others in the same group can count on, which excludes a drop that couldn't be undone.
data Edge { student: Int, leaves: List<Int>, frees: List<Int>, joins: List<Int>, gains: u64 }

// How many students each section gains, as one number that can be added up. Two groups' numbers
// only agree by chance once in 2^64 times, and then the search merely skips the second group.
fn gains_of(frees: [Int], joins: [Int]) -> u64 {
  var gains: u64 = 0
  for section in joins { gains = gains +% splitmix.mix(u64(section + 1)) }
  for section in frees { gains = gains -% splitmix.mix(u64(section + 1)) }
  gains
}

// Counts the request in each section's free places, or with `times` as -1, takes that back.
fn Edge.take_places(self, edit room: [Int], times: Int) {
  for section in @frees { room[section] += times }
  for section in @joins { room[section] -= times }
}

fn Edge.has_final_drop(self) -> Bool { @frees.size < @leaves.size }

// Only a swap's very last step may be one that can't be undone, so it has one of those at most.
fn Edge.excludes(self, other: Edge) -> Bool {
  @student == other.student or @has_final_drop() and other.has_final_drop()
}

pub type Market {
  edges: List<Edge?>,        // the requests on offer, by their positions
  leavers: List<List<Int>>,  // for each section, those that free a place, earliest first
  vacancies: List<Int>,
  sections: Set<Text>,
  students: Map<Text, Int>,  // a number for each
  due: Heap<Int>,            // the requests to search for
  waiting: List<List<Int>>,  // for each section, those whose search was short of a place there
  is_waiting: Set<Int>,
}

pub fn Market.new(roster: Roster) -> Market {
  Market {
    edges: [],
    leavers: List.filled(roster.sections.size, List<Int>()),
    vacancies: roster.sections.map((_, section) => section.vacancies()),
    sections: Set.of(roster.sections.keys()),
    students: Map(),
    due: Heap(),
    waiting: List.filled(roster.sections.size, List<Int>()),
    is_waiting: Set(),
  }
}

fn Market.position(self, section: Str) -> Int {
  @sections.position(section) else panic("only requests for known sections are offered")
}

fn Market.edge(self, at: Int) -> read Edge { @edges[at] else panic("the request is on offer") }

// Puts a request on the market, or brings it up to date.
pub fn Market.offer(edit self, roster: Roster, at: Int, request: Request) {
  leaves = request.changes.map(change => @position(change.from))
  joins = request.changes.map(change => @position(change.to))
  frees = leaves.filter(
    section => roster.could_rejoin_within_capacity(request.student, @sections.key_at(section))
  )
  student = @students.get_or_insert(request.student, @students.size)
  edge = Edge { student, leaves, frees, joins, gains: gains_of(frees, joins) }
  @edges.grow_to(at + 1, none)
  if @edges[at] == edge { return }

  @withdraw(at)
  for section in edge.frees {
    @leavers[section].insert(@leavers[section].partition_point(other => other < at), at)
    @wake(section)
  }

  @edges[at] = edge
  @due.push(at, is_earlier)
}

fn is_earlier(a: Int, b: Int) -> Bool { a < b }

// There's a new way into this section, so those who were stuck there get their turn again.
fn Market.wake(edit self, section: Int) {
  for at in replace(edit @waiting[section], []) {
    if @is_waiting.swap_remove(at) { @due.push(at, is_earlier) }
  }
}

pub fn Market.withdraw(edit self, at: Int) {
  if at >= @edges.size { return }
  edge = @edges[at].take() else return
  @is_waiting.swap_remove(at)
  for section in edge.frees { @leavers[section].retain(other => other != at) }
}

// Takes a group off the market, and counts the places that it fills and frees.
pub fn Market.grant(edit self, members: [Int]) {
  left = members.flat_map(at => @edge(at).leaves)
  for at in members {
    edge = copy @edge(at)
    for section in edge.leaves { @vacancies[section] += 1 }
    for section in edge.joins { @vacancies[section] -= 1 }
    @withdraw(at)
  }

  for section in left {
    if @vacancies[section] > 0 { @wake(section) }
  }
}

// Returns a group for the earliest request that has one.
pub fn Market.next_group(edit self) -> List<Int>? {
  while @due.pop(is_earlier) is some(first) {
    if @edges[first] is none or @is_waiting.has(first) { continue }
    var findings = Findings { is_short: List.filled(@sections.size, false) }
    if @group_for(first, edit findings) is some(members) { return members }

    @is_waiting.add(first)
    for section, is_short in findings.is_short {
      if is_short { @waiting[section].push(first) }
    }
  }

  none
}

// A pass finds thousands of groups, so each is kept as an earlier one and one more request, and
// they're known by their positions. The first has no members.
data Group {
  parent: Int = 0,
  newest: Int = 0,
  has_pair: Bool = false,
  gains: u64 = 0,  // the sum of its members'
  short: Int = 0,  // the section to look for help in
  alike: Int = 0,  // the last group before it with the same gains
}

type Groups { all: List<Group> = [Group {}], last_by_gains: Map<u64, Int> = Map() }

// This fills a list that the caller can use again.
fn Groups.list_members(self, group: Int, edit members: List<Int>) {
  members.clear()
  var at = group
  while at != 0 {
    members.push(@all[at].newest)
    at = @all[at].parent
  }

  members.reverse()
}

fn Groups.all_members(self, group: Int, is_so: fn(Int) -> Bool) -> Bool {
  var at = group
  while at != 0 and is_so(@all[at].newest) { at = @all[at].parent }
  at == 0
}

// Groups with the same gains need the same help. So a later one is only followed up if it lacks a
// rival of each earlier one.
fn Groups.has_stand_in(self, gains: u64, members: [Int], helper: Int, rivals: Set<Int>) -> Bool {
  var at = @last_by_gains.get(gains) else return false
  if rivals.is_empty() { return true }
  while at != 0 {
    if @all_members(at, it => it == helper or members.has(it) or not rivals.has(it)) { return true }
    at = @all[at].alike
  }

  false
}

// Returns the new group's position.
fn Groups.add(edit self, group: Group) -> Int {
  at = @all.size
  alike = replace(edit @last_by_gains.get_or_insert(group.gains, 0), at)
  @all.push(Group { ..group, alike })
  at
}

data Lead { missing: Int, size: Int, group: Int }

fn is_more_promising(a: Lead, b: Lead) -> Bool {
  (a.missing, a.size, a.group) < (b.missing, b.size, b.group)
}

// What the passes of one request's search have learned.
type Findings {
  is_short: List<Bool>,      // for each section, whether a group needed help there
  rivals: Set<Int> = Set(),  // the requests that have kept another out of a group
  limited_groups: Int = 0,
}

// Returns requests that can be granted together, starting with `first`, and each of a different
// student. A pass that meets a new rival may have skipped a way around it, so another follows.
fn Market.group_for(self, first: Int, edit findings: Findings) -> List<Int>? {
  loop {
    rivals = copy findings.rivals
    if @search_pass(first, rivals, edit findings) is some(members) { return members }
    if findings.rivals.size == rivals.size or findings.limited_groups == max_groups { return none }
  }
}

fn Market.search_pass(self, first: Int, rivals: Set<Int>, edit findings: Findings) -> List<Int>? {
  var groups = Groups {}, queue = Heap<Lead>(), parent = 0, is_pruned = false
  var trial = Trial { room: @vacancies }, helpers: [Int] = [first]
  loop {
    group = groups.all[parent]
    for helper in helpers {
      edge = @edge(helper)
      has_pair = group.has_pair or edge.leaves.size > 1
      is_limited = has_pair or not rivals.is_empty()
      if is_limited and findings.limited_groups == max_groups { continue }

      gains = group.gains +% edge.gains
      if groups.has_stand_in(gains, trial.members, helper, rivals) { continue }

      if trial.members.first_where(it => @edge(it).excludes(edge)) is some(rival) {
        if rival != first { findings.rivals.add(rival) }
        continue
      }

      (missing, short) = @shortage_with(edit trial, edge) else return trial.members + [helper]
      if is_limited { findings.limited_groups += 1 }
      findings.is_short[short] = true
      found = groups.add(Group { parent, newest: helper, has_pair, gains, short })
      queue.push(Lead { missing, size: trial.members.size, group: found }, is_more_promising)
    }

    // Past the limit, only a first pass's groups of single changes can still grow.
    if findings.limited_groups == max_groups and not is_pruned {
      queue.retain(it => rivals.is_empty() and not groups.all[it.group].has_pair, is_more_promising)
      is_pruned = true
    }

    parent = (try queue.pop(is_more_promising)).group
    helpers = @leavers[groups.all[parent].short]
    @load_trial(edit trial, groups, parent)
  }
}

// The group that's being added to, and the places that it would leave free in each section.
data Trial {
  members: List<Int> = [],
  room: List<Int>,
  short: List<Int> = [],  // the sections where that's negative
}

// Makes this group the one that's being added to.
fn Market.load_trial(self, edit trial: Trial, groups: Groups, group: Int) {
  for at in trial.members { @edge(at).take_places(edit trial.room, -1) }
  groups.list_members(group, edit trial.members)
  for at in trial.members { @edge(at).take_places(edit trial.room, 1) }

  trial.short.clear()
  for at in trial.members {
    for section in @edge(at).joins {
      if trial.room[section] < 0 { trial.short.push_unique(section) }
    }
  }
}

// Returns how many places would be missing with one more request, if any, and where to look first.
// Starting with the section that the fewest want to leave finds a dead end soonest.
fn Market.shortage_with(self, edit trial: Trial, edge: Edge) -> (Int, Int)? {
  count = trial.short.size
  for section in edge.joins { trial.short.push_unique(section) }
  edge.take_places(edit trial.room, 1)

  var missing = 0, hardest = (Int.max_value(), 0)
  for section in trial.short {
    if trial.room[section] >= 0 { continue }
    missing -= trial.room[section]
    hardest = min(hardest, (@leavers[section].size, section))
  }

  edge.take_places(edit trial.room, -1)
  trial.short.truncate(count)
  if missing > 0 { (missing, hardest.1) } else { none }
}
