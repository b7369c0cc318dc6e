// When classes meet, and what it means for two of them to clash.
import json { Json }
import time

pub type Day = mon | tue | wed | thu | fri | sat | sun

// A class that meets every week. It's over at `end`, so another may start then.
pub data Meeting is Json { day: Day, start: time.TimeOfDay, end: time.TimeOfDay }
  where start.ms_since_midnight() < end.ms_since_midnight(), "a meeting must end after it starts"

// Whether the class is under way at this many milliseconds after midnight.
pub spec fn Meeting.is_on(self, day: Day, ms: Int) -> Bool {
  @day == day and @start.ms_since_midnight() <= ms < @end.ms_since_midnight()
}

pub fn Meeting.overlaps(self, other: Meeting) -> Bool {
  // They overlap exactly when somebody would have to be in both at once.
  claim result == any ms: Int { @is_on(@day, ms) and other.is_on(@day, ms) }

  spec later_start = max(@start.ms_since_midnight(), other.start.ms_since_midnight())
  overlaps = @day == other.day
    and @start.ms_since_midnight() < other.end.ms_since_midnight()
    and other.start.ms_since_midnight() < @end.ms_since_midnight()
  prove if overlaps { @is_on(@day, later_start) and other.is_on(@day, later_start) }
  overlaps
}
