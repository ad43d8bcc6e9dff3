import ../share/line { full_line }

// Scenes start on Monday, March 1, 2027, so this is on the Saturday after.
pub fn sample_listing(title: Str = "Bookbinding") -> Listing {
  Listing {
    title,
    description: "Sew a notebook to take home.",
    room: "Maker Room",
    date: time.Date { year: 2027, month: 3, day: 6 },
    start_time: o_clock(10),
    end_time: o_clock(12),
  }
}

pub fn o_clock(hour: time.Hour) -> time.TimeOfDay {
  time.TimeOfDay { hour, minute: 0, second: 0, ms: 0 }
}

pub fn sample_workshop() -> Workshop {
  listing = sample_listing()
  Workshop {
    listing,
    time_zone: "UTC",
    starts: listing.date.at(listing.start_time),
    line: full_line(),
  }
}

test "a workshop is open until the moment that it starts, and started until it ends" {
  workshop = sample_workshop()
  expect workshop.stage(workshop.starts - 1ms) is :open
  expect workshop.stage(workshop.starts + each(0s, 2h - 1ms)) is :started
  expect workshop.stage(workshop.starts + 2h) is :ended
  expect Workshop { ..workshop, is_canceled: true }.stage(workshop.starts) is :canceled
}

// It starts at midnight, which is this hour in UTC.
fn end_in_chicago(month: Int, day: Int, utc_start: Int, end_hour: Int) -> Text {
  date = time.Date { year: 2027, month, day }
  listing = Listing {
    ..sample_listing(),
    date,
    start_time: o_clock(0),
    end_time: o_clock(end_hour),
  }

  starts = date.at(o_clock(utc_start))
  "{Workshop { ..sample_workshop(), listing, time_zone: "America/Chicago", starts }.ends()}"
}

test "a workshop ends when its own clocks say, even if they change while it's on" {
  expect end_in_chicago(3, 13, 6, 4) == "2027-03-13T10:00:00.000Z"
  expect end_in_chicago(3, 14, 6, 4) == "2027-03-14T09:00:00.000Z"
  expect end_in_chicago(3, 14, 6, 2) == "2027-03-14T08:00:00.000Z"  // 2:00 is skipped.
  expect end_in_chicago(11, 7, 5, 4) == "2027-11-07T10:00:00.000Z"
  expect end_in_chicago(11, 7, 5, 1) == "2027-11-07T06:00:00.000Z"  // 1:00 comes twice.
}

test "a workshop that lasts all of the longest day is going on until its end" {
  date = time.Date { year: 2027, month: 11, day: 7 }
  end_time = time.TimeOfDay { ..o_clock(23), minute: 59 }
  listing = Listing { ..sample_listing(), date, start_time: o_clock(0), end_time }
  starts = date.at(o_clock(5))
  workshop = Workshop { ..sample_workshop(), listing, time_zone: "America/Chicago", starts }
  expect workshop.stage(starts + 24h + 58m) is :started
  expect workshop.stage(starts + each(24h + 59m, 48h)) is :ended
}
