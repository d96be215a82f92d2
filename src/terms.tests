import time { Timestamp }

fn between(start: Str, end: Str) -> Slot {
  Slot {
    start: slots.minute_of(Timestamp.parse("2027-{start}:00Z")),
    end: slots.minute_of(Timestamp.parse("2027-{end}:00Z")),
  }
}

fn in_new_york(hours: Str) -> Terms {
  json.decode<Terms>(`{"notice_minutes":60,"time_zone":"America/New_York","hours":[` + hours + "]}")
}

test "visiting hours are local, and only on their days" {
  terms = in_new_york(`{"days":["sat","mon"],"from":"13:00","to":"17:00"}`)
  expect terms.open_slots(between("03-05T00:00", "03-10T00:00"))
    == [between("03-06T18:00", "03-06T22:00"), between("03-08T18:00", "03-08T22:00")]
}

test "hours that touch or overlap are joined, in any order and across midnight" {
  terms = in_new_york("""
    \{"days":["sun"],"from":"00:00","to":"01:00"},
    \{"days":["sat"],"from":"22:00","to":"00:00"},
    \{"days":["sat"],"from":"21:00","to":"23:00"}
    """)
  expect terms.open_slots(between("03-06T00:00", "03-08T00:00"))
    == [between("03-07T02:00", "03-07T06:00")]
}

test "hours follow the clocks when they change" {
  terms = in_new_york(`{"days":["sun"],"from":"01:00","to":"04:00"}`)
  expect terms.open_slots(between("03-14T00:00", "03-15T00:00"))
    == [between("03-14T06:00", "03-14T08:00")]
  expect terms.open_slots(between("11-07T00:00", "11-08T00:00"))
    == [between("11-07T05:00", "11-07T09:00")]
}

test "a home with no hours is never open" {
  expect in_new_york("").open_slots(between("03-01T00:00", "03-08T00:00")).is_empty()
}

test "hours have to end after they begin" {
  expect in_new_york(`{"days":["sun"],"from":"14:00","to":"13:00"}`) fails json.Error { .. }
}
