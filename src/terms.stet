// The terms on which an occupant lets people see their home.
import json { Json }
import time { TimeOfDay }
import tzdata
import zone
import ./slots { Slot }

pub type Weekday = mon | tue | wed | thu | fri | sat | sun

// The same local hours, on some days of each week. A `to` of 00:00 is the end of the day.
pub data Hours is Json { days: List<Weekday>, from: ClockTime, to: ClockTime }
  where to.ms_since_midnight() == 0 or from.ms_since_midnight() < to.ms_since_midnight(),
    "must end after they begin"

pub type ClockTime = TimeOfDay where it.second == 0 and it.ms == 0, "must be a whole minute"
pub type ZoneName = Text where tzdata.load(it) is not none, "must be an IANA time zone"
pub type NoticeMinutes = Int where 0 <= it <= 525_600
pub type Week = List<Hours> where it.size <= 50 and it.all(hours => hours.days.size <= 7)

// If `is_private` is false, parties who don't mind company may be in the home together.
pub data Terms is Json {
  notice_minutes: NoticeMinutes,
  time_zone: ZoneName,
  hours: Week,
  is_private: Bool = true,
}

fn Hours.include(self, local: zone.LocalTime) -> Bool {
  (at, until) = (local.time.ms_since_midnight(), @to.ms_since_midnight())
  @from.ms_since_midnight() <= at
    and (until == 0 or at < until)
    and @days.has(Weekday.all[local.date.weekday() - 1])
}

// The longest stretches of `window` that are in visiting hours, in order. Looking at each minute
// joins hours that touch, and is right on the days when the clocks change.
pub fn Terms.open_slots(self, window: Slot) -> List<Slot> {
  local_zone = tzdata.load(@time_zone) else panic("a ZoneName names a zone")
  var open = List<Slot>()
  for minute in window.start..window.end {
    local = local_zone.to_local(slots.moment(minute))
    if not @hours.any(hours => hours.include(local)) { continue }
    if open.last() is some(last) and last.end == minute {
      open[open.size - 1] = Slot { start: last.start, end: minute + 1 }
    } else {
      open.push(slots.starting_at(minute, 1))
    }
  }

  open
}
