// When classes meet, and what it means for two of them to clash.
import json { Json }
import time

pub type Day = mon | tue | wed | thu | fri | sat | sun

// A time of day, or 24:00 for the midnight that ends the day.
pub type EndTime = at(time.TimeOfDay) | midnight

pub EndTime is Shown, FromText {
  misfit = "must be a time of day, such as 09:30, or 24:00"

  fn text(self) -> Text {
    if self is :at(end) { "{end}" } else { "24:00" }
  }

  fn read(text: Str) -> EndTime? {
    rest = text.strip_prefix("24:") else return :at(try time.TimeOfDay.parse(text))
    if time.TimeOfDay.parse("00:{rest}")?.ms_since_midnight() == 0 { :midnight } else { none }
  }
}

pub fn EndTime.ms_since_midnight(self) -> Int {
  if self is :at(end) { end.ms_since_midnight() } else { 24h.ms() }
}

// A class that meets every week. It's over at `end`, so another may start then.
pub data Meeting is Json { day: Day, start: time.TimeOfDay, end: EndTime }
  where start.ms_since_midnight() < end.ms_since_midnight(), "a meeting must end after it starts"

// Whether the class is under way at this many milliseconds after midnight.
pub spec fn Meeting.is_on(self, day: Day, ms: Int) -> Bool {
  @day == day and @start.ms_since_midnight() <= ms < @end.ms_since_midnight()
}

pub fn Meeting.overlaps(self, other: Meeting) -> Bool {
  // They overlap exactly when somebody would have to be in both at once.
  claim result == any ms: Int { @is_on(@day, ms) and other.is_on(@day, ms) }

  spec later_start = max(@start.ms_since_midnight(), other.start.ms_since_midnight())
  overlaps = @day == other.day
    and @start.ms_since_midnight() < other.end.ms_since_midnight()
    and other.start.ms_since_midnight() < @end.ms_since_midnight()
  prove if overlaps { @is_on(@day, later_start) and other.is_on(@day, later_start) }
  overlaps
}
