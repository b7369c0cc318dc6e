// Remembers the swap that's under way, so that the next run can put it right if this one is cut
// off. It needn't record the steps, since the server's roster shows which were taken. It also
// remembers who was left stranded, so that no later run gives their place away.
import io
import json { Json }
import settings
import ./planner { Swap }
import ./requests { Request }
import ./roster { Roster }

pub data Entry {
  server: Text,
  swap: Swap,
  other_sections: Map<Text, Set<Text>>,  // what each student held besides those of their request
  placed: Set<Text> = Set(),             // who was remembered as stranded, and then seen in a place
}

pub Entry is Json { is_saved = true }

pub fn Entry.new(server: Str, swap: Swap, roster: Roster) -> Entry {
  Entry { server, swap, other_sections: other_sections(swap, roster) }
}

pub fn other_sections(swap: Swap, roster: Roster) -> Map<Text, Set<Text>> {
  Map.of(swap.requests, request => {
    held = roster.sections_of(request.student)
    (request.student, Set.of(held.filter(id => not request.leaves(id) and not request.joins(id))))
  })
}

// The rows of the students whom a run left stranded, and who haven't been seen in a place since.
pub data Stranded { server: Text, requests: List<Request> }
pub Stranded is Json { is_saved = true }

// The default doesn't depend on the working folder, so that the next run finds it from anywhere.
pub fn configured_folder() -> Path {
  settings.path("SWAPS_STATE")
    else settings.path("HOME/.local/state/swaps")
    else fail settings.invalid("SWAPS_STATE", "it isn't set, and nor is HOME")
}

fn file_in(folder: Path) -> Path { "{folder}/unfinished.json" }
fn stranded_file_in(folder: Path) -> Path { "{folder}/stranded.json" }

pub fn has_entry(folder: Path) -> Bool { io.exists(file_in(folder)) }

pub fn read_stranded(folder: Path) -> Stranded? {
  saved = io.read(stranded_file_in(folder)) catch io.Error { reason: :missing, .. } { return none }
  json.decode_saved<Stranded>(saved)
}

// Only one run at a time can have the journal.
pub unique type Journal { folder: Path, lock: io.Lock }

pub fn open(folder: Path) -> Journal {
  io.make_private_folders(folder)
  Journal { folder, lock: io.lock("{folder}/", 0s) }
}

pub fn Journal.unfinished(self) -> Entry? {
  saved = io.read(file_in(@folder)) catch io.Error { reason: :missing, .. } { return none }
  json.decode_saved<Entry>(saved)
}

pub fn Journal.begin(self, entry: Entry) {
  claim if succeeds {
    any io.save_private(_, saved) returned _ { saved == json.encode(entry).bytes }
  }

  io.save_private(file_in(@folder), json.encode(entry))
}

// An unfinished swap can outlast the record of who is stranded, so it keeps its own list of these.
pub fn Journal.note_placed(self, students: [Text]) {
  if students.is_empty() { return }
  var entry = @unfinished() else return
  entry.placed.extend(students)
  @begin(entry)
}

// Takes a student out of the unfinished swap, which is over once it has nobody left.
pub fn Journal.take_out(self, student: Str) {
  // The swap keeps everyone else.
  claim before Journal.begin(_, kept) {
    last Journal.unfinished returned some(found)
      and kept.server == found.server
      and kept.swap.requests == found.swap.requests.filter(it => it.student != student)
  }

  claim before Journal.finish(_) {
    last Journal.unfinished returned some(found)
      and every request in found.swap.requests { request.student == student }
  }

  entry = @unfinished() else return
  others = entry.swap.requests.filter(it => it.student != student)
  if others.is_empty() {
    @finish()
  } else {
    @begin(Entry { ..entry, swap: Swap { requests: others } })
  }
}

pub fn Journal.finish(self) { io.remove(file_in(@folder)) }

pub fn Journal.stranded(self) -> Stranded? { read_stranded(@folder) }

pub fn Journal.set_stranded(self, stranded: Stranded) {
  claim if succeeds and not stranded.requests.is_empty() {
    any io.save_private(_, saved) returned _ { saved == json.encode(stranded).bytes }
  }

  file = stranded_file_in(@folder)
  if stranded.requests.is_empty() {
    io.remove(file)
  } else {
    io.save_private(file, json.encode(stranded))
  }
}
