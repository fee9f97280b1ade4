// The day-parts in which an enumerator is working, and other sets of day-parts.
import bytes { Bytes }
import ./addresses { DayPart }

pub data DayParts { morning: Bool, afternoon: Bool, evening: Bool }

pub DayParts is Bytes

pub const no_parts = DayParts { morning: false, afternoon: false, evening: false }
pub const whole_day = DayParts { morning: true, afternoon: true, evening: true }

pub fn parts_where(test: fn(DayPart) -> Bool) -> DayParts {
  DayParts { morning: test(:morning), afternoon: test(:afternoon), evening: test(:evening) }
}

pub fn DayParts.has(self, part: DayPart) -> Bool {
  match part {
    :morning => @morning
    :afternoon => @afternoon
    :evening => @evening
  }
}

pub fn DayParts.any(self, test: fn(DayPart) -> Bool) -> Bool {
  DayPart.all.any(part => @has(part) and test(part))
}

pub fn DayParts.overlaps(self, other: DayParts) -> Bool {
  claim result
    == ((@morning and other.morning)
      or (@afternoon and other.afternoon)
      or (@evening and other.evening))

  @any(part => other.has(part))
}
