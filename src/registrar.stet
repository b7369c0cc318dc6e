// The registration server's API, which README.md describes.
import web
import ./roster { Roster }

pub type Registrar { api: web.Client }

pub fn configured() -> Registrar {
  Registrar { api: web.from_env(url: "REGISTRAR_URL", bearer: "REGISTRAR_TOKEN") }
}

// Keeps trying for as long as `patience`, if the server is down or busy.
pub fn Registrar.read_roster(self, patience: Duration) -> Roster {
  retry = web.Retry {
    max_attempts: 100,
    statuses: [408, 429, 500, 502, 503, 504],
    max_delay: 10s,
    time_limit: patience,
    budget: false,
    retry_truncated: true,
  }

  // A cached roster would hide a step that has just been taken.
  call = web.Request { headers: [("cache-control", "no-cache")], max_body: 1 << 28 }
  web.Client { ..@api, retry }.request("/sections", call).parse_json<Roster>()
}
