// A registration server for tests. It fails the test at any call that breaks a rule, where a real
// one might refuse the call and hide the mistake.
import json
import random
import server/scenarios { FakeResponse, PeerRequest, Peers, peer_address }
import ./model
import ./roster { Roster, Step }
import ./samples

// An add or a drop that the program sent, with the roster just before it.
pub data Call { step: Step, roster: Roster, status: Int }

pub shared type FakeRegistrar {
  roster: Roster = Roster { sections: Map() },
  received: List<Call> = [],
  taken: List<Step> = [],
  statuses: Map<Step, Int> = Map(),
  busy_answers: Map<Step, Int> = Map(),
  refusals: List<Moment> = [],
  refusal_headers: List<(Text, Text)> = [],
  refusal_reason: Text = "on hold",
  success: Int = 204,
  intrusions: Map<Step, Step> = Map(),
  intruded: Set<Text> = Set(),
  lent: Set<Text> = Set(),
  lag: Duration = 0s,
  past: List<(Moment, Roster)> = [],  // when each step was taken, and the roster just before
  raw_sections: Text = "",
  shuffler: random.Rng? = none,
}

pub fn FakeRegistrar.new() -> FakeRegistrar { FakeRegistrar {} }

// The variables that point the program at this server.
pub fn settings() -> List<Text> {
  ["REGISTRAR_URL={peer_address("registrar")}", "REGISTRAR_TOKEN=placeholder-token"]
}

pub fn FakeRegistrar.set_roster(edit self, roster: Roster) {
  @roster = roster
  @past.clear()
}

pub fn FakeRegistrar.current(self) -> Roster { @roster }

// The sections whose extra place the program has taken, and not given back.
pub fn FakeRegistrar.lent_places(self) -> Set<Text> { @lent }

// The steps that the program has had carried out, like "ana+B ana-A".
pub fn FakeRegistrar.history(self) -> Text { @taken.map(step => samples.step_text(step)).join(" ") }

// The calls since this was last asked, whether or not they were carried out.
pub fn FakeRegistrar.new_calls(edit self) -> List<Call> { replace(edit @received, []) }

// Has staff take these steps, which they can do in spite of a clash or a full section.
pub fn FakeRegistrar.take_by_hand(edit self, steps: Str) {
  for text in steps.words() { @record(samples.step(text)) }
}

pub fn FakeRegistrar.set_capacity(edit self, id: Str, capacity: Size) {
  @roster.sections[id].capacity = capacity
}

// Answers these steps with a status from now on, and doesn't carry them out.
pub fn FakeRegistrar.refuse(edit self, steps: Str, status: Int = 409) {
  for text in steps.words() { @statuses[samples.step(text)] = status }
}

pub fn FakeRegistrar.set_reason(edit self, reason: Str) { @refusal_reason = reason }

pub fn FakeRegistrar.set_retry_after(edit self, value: Str) {
  @refusal_headers = [("retry-after", value)]
}

// When each of those answers was given.
pub fn FakeRegistrar.refusal_times(self) -> List<Moment> { @refusals }

// Is too busy for the next three tries of each of these steps.
pub fn FakeRegistrar.put_off(edit self, steps: Str) {
  for text in steps.words() { @busy_answers[samples.step(text)] = 3 }
}

pub fn FakeRegistrar.confirm_with(edit self, status: Int) { @success = status }

// Answers each read with the roster as it was this long before.
pub fn FakeRegistrar.lag_reads(edit self, lag: Duration) { @lag = lag }

// Lists the sections, and each one's students and meetings, in another order at every read.
pub fn FakeRegistrar.shuffle_reads(edit self, seed: u32) { @shuffler = random.new(seed) }

fn shuffled(roster: Roster, edit rng: random.Rng) -> Roster {
  var sections = roster.sections.map((id, section) => (id, section))
  rng.shuffle(edit sections)
  for edit listed in sections {
    var students = listed.1.students.keys()
    rng.shuffle(edit students)
    listed.1.students = Set.of(students)
    rng.shuffle(edit listed.1.meetings)
  }

  Roster { sections: Map.of_pairs(sections) }
}

// Lists one more section in each read, with this JSON, whether or not that's valid.
pub fn FakeRegistrar.list_raw_section(edit self, id: Str, section: Str) {
  name = json.quote(id).replace("é", `\u00e9`)  // Many servers escape what isn't ASCII.
  @raw_sections += "{name}:{section},"
}

pub fn FakeRegistrar.relent(edit self) { @statuses.clear() }

// Has someone else take a step just after the program takes `after`.
pub fn FakeRegistrar.intrude(edit self, after: Str, step: Str) {
  @intrusions[samples.step(after)] = samples.step(step)
}

const opening = `{"sections":{`

pub FakeRegistrar is Peers {
  fn respond(edit self, request: PeerRequest) -> FakeResponse {
    if request.header("authorization") != "Bearer placeholder-token" {
      return FakeResponse { status: 401 }
    }

    action: roster.Action = match request.route {
      ["GET", "sections"] => {
        expect request.header("cache-control") == "no-cache"  // A cache could hide the last step.
        var shown = copy (@past.first_where(it => it.0 + @lag > request.at)?.1 else @roster)
        if edit @shuffler is some(rng) { shown = shuffled(shown, edit rng) }
        return FakeResponse { body: json.encode(shown).replace(opening, opening + @raw_sections) }
      }
      ["POST", "add"] => :add
      ["POST", "drop"] => :drop
      else => panic("the API has no such call")
    }

    step = Step { action, student: request.text_at("student"), section: request.text_at("section") }
    before = copy @roster
    response = @answer(step, request)
    @received.push(Call { step, roster: before, status: response.status })
    response
  }
}

fn FakeRegistrar.answer(edit self, step: Step, request: PeerRequest) -> FakeResponse {
  if edit @busy_answers.get(step) is some(left) and left > 0 {
    left -= 1
    return FakeResponse { status: 429, body: `{"error": "too busy"}` }
  }

  if @statuses.get(step) is some(status) {
    @refusals.push(request.at)
    body = json.object().put("error", @refusal_reason).finish()
    return FakeResponse { status, headers: @refusal_headers, body }
  }

  if step.action is :add and not @has_room(step, request.body.contains(`"extra_place":true`)) {
    expect @intruded.has(step.section)  // Only a place that was just taken may be asked for.
    return FakeResponse { status: 409, body: `{"error": "the section is full"}` }
  }

  @expect_sound(step)
  if @lag > 0s { @past.push((request.at, @roster)) }
  @record(step)
  @taken.push(step)
  section = @roster.sections[step.section]
  if section.students.size <= section.capacity {
    @lent.swap_remove(step.section)
  } else if step.action is :add {
    @lent.add(step.section)
  }

  if @intrusions.swap_remove(step) is some(intrusion) {
    @record(intrusion)
    @intruded.add(intrusion.section)
  }

  FakeResponse { status: @success }
}

fn FakeRegistrar.has_room(self, step: Step, wants_extra_place: Bool) -> Bool {
  section = @roster.sections[step.section]
  expect section.allows_extra_place or not wants_extra_place
  section.students.size < section.capacity + if wants_extra_place { 1 } else { 0 }
}

fn FakeRegistrar.expect_sound(self, step: Step) {
  section = @roster.sections[step.section]
  expect section.students.has(step.student) == (step.action is :drop)  // Nothing is done twice.
  for _, other in @roster.sections {
    if step.action is :add and other.students.has(step.student) {
      expect not model.share_an_hour(section, other)
    }
  }
}

fn FakeRegistrar.record(edit self, step: Step) {
  edit students = @roster.sections[step.section].students
  if step.action is :add { students.add(step.student) } else { students.swap_remove(step.student) }
}
