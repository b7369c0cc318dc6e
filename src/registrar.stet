// The registration server's API, which README.md describes.
import error
import json { Json }
import web
import ./roster { Roster, Section, Step }

pub type Registrar { api: web.Client, pub readonly address: Text }

pub fn configured() -> Registrar {
  api = web.from_env(url: "REGISTRAR_URL", bearer: "REGISTRAR_TOKEN")
  address = Env.get("REGISTRAR_URL") else panic("from_env has just read it")
  Registrar { api, address: address.trim_suffix("/") }
}

// Keeps trying for as long as `patience`, if the server is down or busy. One try may take a third
// of that.
pub fn Registrar.read_roster(self, patience: Duration) -> Roster {
  claim before web.Client.request(_, _, request) { request.method == "GET" }
  claim never uses network except [web.Client.request]

  // A cached roster would hide a step that has just been taken.
  claim before web.Client.request(_, _, request) {
    any header in request.headers { header.0 == "cache-control" and header.1 == "no-cache" }
  }

  retry = web.Retry {
    max_attempts: 100,
    statuses: [408, 429, 500, 502, 503, 504],
    max_delay: 10s,
    time_limit: patience,
    budget: false,
    retry_truncated: true,
  }

  call = web.Request { headers: [("cache-control", "no-cache")], max_body: 1 << 28 }
  api = web.Client { ..@api, retry, timeout: patience / 3 }
  response = api.request("/sections", call)
  listed = response.parse_json<Roster>() catch e {
    id = unreadable_section(response.body) else fail e
    fail error.with_context(e, "section {id}")
  }

  listed.in_standard_order()
}

// A JSON error doesn't give the section's name, so this looks for the first that's at fault.
fn unreadable_section(body: [u8]) -> Text? {
  listing = json.parse_with(body, json.Options { allow_duplicates: true }) catch _ { return none }
  sections = listing.at("sections").entries() catch _ { return none }
  var seen = Set<Text>()
  for section in sections {
    if seen.has(section.name) { return section.name }
    _ = section.value.decode<Section>() catch _ { return section.name }
    seen.add(section.name)
  }

  none
}

// What came of sending a step. Each text says why, in words for staff.
pub type Reply =
  | done
  | refused(Text)   // The server won't make this particular change.
  | rejected(Text)  // The call itself is wrong, so any other would be too.
  | busy(Text, retry_after: Duration?)
  | unclear(Text)  // It may have been done, or may still be.

data Enrollment is Json { student: Text, section: Text, extra_place: Bool? }
data Problem is Json { error: Text }

// Sends a step once. Repeating it is left to the caller, who has to look at the roster first.
pub fn Registrar.send(self, step: Step, takes_extra_place: Bool) -> Reply {
  claim web.Client.send.calls.size == 1
  claim before web.Client.send(_, _, request) { request.effect is :once }

  // A step only counts as taken if the server has said so.
  claim (result is :done)
    == any web.Client.send returned :response(answer) { answer.status is 200 | 201 | 204 }

  extra_place: Bool? = if step.action is :add { takes_extra_place } else { none }
  body = json.encode(Enrollment { student: step.student, section: step.section, extra_place })
  call = web.Request { method: "POST", body: :json(body), effect: :once }
  sent = @api.send("/{step.action.name}", call)
  :response(response) = sent else {
    return if sent.shows_not_done() {
      :busy(sent.describe(), none)
    } else {
      :unclear(sent.describe())
    }
  }

  why = json.try_decode<Problem>(response.lossy_text())?.error else "status {response.status}"
  match response.status {
    200 | 201 | 204 => :done
    409 => :refused(why)
    408 | 429 => :busy(why, response.retry_after(Clock.now(), limit: 5m))
    400..=499 => :rejected(why)
    else => :unclear(why)
  }
}
