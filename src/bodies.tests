// The JSON that the scenario tests send. A time is either written in full, or as "13:00" for that
// time on the day of the tours. Nothing here uses the server's own types, so a body can break their
// limits.
import json { Json }

pub fn timestamp(time: Str) -> Text {
  if time.contains("T") { time } else { "2027-03-02T{time}:00Z" }
}

pub data Hours is Json { days: List<Text> = ["mon", "tue", "sun"], from: Text, to: Text }

pub fn terms_with(
  hours: [Hours],
  notice: Int = 0,
  is_private: Bool = true,
  time_zone: Str = "UTC",
) -> Text {
  json.object()
    .put("notice_minutes", notice)
    .put("time_zone", time_zone)
    .put("is_private", is_private)
    .put("hours", hours)
    .finish()
}

// The same, with one stretch of visiting hours.
pub fn terms_body(from: Str, to: Str, notice: Int = 0, is_private: Bool = true) -> Text {
  terms_with([Hours { from, to }], notice, is_private)
}

pub fn home_body(address: Str, terms: Str, latitude: F64 = 0.0, longitude: F64 = 0.0) -> Text {
  json.object()
    .put("address", address)
    .object("place", json.object().put("latitude", latitude).put("longitude", longitude))
    .raw("terms", terms)
    .finish()
}

pub data Wish is Json { home: Text, minutes: Int? }

pub fn wish(home: Str, minutes: Int? = none) -> Wish { Wish { home, minutes } }

data NewTour is Json {
  buyer: Text,
  start: Text,
  end: Text,
  speed_kph: Int?,
  is_private: Bool,
  homes: List<Wish>,
}

// `minutes` has the lengths of the showings, in the order of `homes`, if any are sent.
pub fn tour_body(
  homes: [Text],
  start: Str = "13:00",
  end: Str = "17:00",
  minutes: [Int] = [],
  speed_kph: Int? = none,
  is_private: Bool = true,
  buyer: Str = "Bea Buyer",
) -> Text {
  json.encode(NewTour {
    buyer,
    start: timestamp(start),
    end: timestamp(end),
    speed_kph,
    is_private,
    homes: List.filled_by(homes.size, i => wish(homes[i], minutes.get(i))),
  })
}

// A new tour in which this member has this JSON, which may be of the wrong type.
pub fn tour_body_with(member: Str, value: Str) -> Text {
  // The writer keeps the first value of a name.
  json.object()
    .raw(member, value)
    .put("buyer", "Bea Buyer")
    .put("start", timestamp("13:00"))
    .put("end", timestamp("17:00"))
    .put("homes", [wish("any")])
    .finish()
}

data Revision is Json { start: Text?, end: Text?, homes: List<Wish>?, speed_kph: Int? }

// It has just the members that are given.
pub fn revision_body(
  start: Str? = none,
  end: Str? = none,
  take homes: List<Wish>? = none,
  speed_kph: Int? = none,
) -> Text {
  json.encode(Revision { start: start.map(timestamp), end: end.map(timestamp), homes, speed_kph })
}

// For a suggestion or a move.
pub fn start_at(time: Str) -> Text { json.object().put("start", timestamp(time)).finish() }
