// Showings are scheduled in whole minutes.
import json { Json }
import time { Timestamp }

// Minutes since the start of 1970, in UTC.
pub type Minute = Int

// A slot includes its start and not its end, so one can begin as another ends.
pub data Slot { start: Minute, end: Minute } where start < end

pub fn Slot.minutes(self) -> Int { @end - @start }

pub fn Slot.overlaps(self, other: Slot) -> Bool {
  claim result == (max(@start, other.start) < min(@end, other.end))

  @start < other.end and other.start < @end
}

pub fn Slot.contains(self, inner: Slot) -> Bool { @start <= inner.start and inner.end <= @end }

pub fn starting_at(start: Minute, minutes: Int) -> Slot { Slot { start, end: start + minutes } }

pub fn moment(minute: Minute) -> Moment { Moment.from_seconds(minute * 60) }

// This rounds up, so that no notice period is cut short by part of a minute.
pub fn first_minute_from(at: Moment) -> Minute { at.micros().ceil_div(60_000_000) }

// A time as a client sends it.
pub type WholeMinute = Timestamp
  where it.to_parts().0 % 60 == 0 and it.to_parts().1 == 0, "must be a whole minute"

// The body of a request that names another time for a showing.
pub data NewStart is Json { start: WholeMinute }

pub fn minute_of(sent: WholeMinute) -> Minute { sent.to_parts().0 / 60 }

pub fn timestamp(minute: Minute) -> Timestamp { Timestamp.of(moment(minute)) }

expect first_minute_from(moment(7)) == 7
expect first_minute_from(moment(7) + 1ms) == 8
expect minute_of(Timestamp.parse("1970-01-01T02:05:00+01:00")) == 65
