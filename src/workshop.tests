import ../share/line { full_line }

// Scenes start on Monday, March 1, 2027, so this is on the Saturday after.
pub fn sample_listing(title: Str = "Bookbinding") -> Listing {
  Listing {
    title,
    description: "Sew a notebook to take home.",
    room: "Maker Room",
    date: time.Date { year: 2027, month: 3, day: 6 },
    start_time: o_clock(10),
    end_time: o_clock(12),
  }
}

pub fn o_clock(hour: time.Hour) -> time.TimeOfDay {
  time.TimeOfDay { hour, minute: 0, second: 0, ms: 0 }
}

pub fn sample_workshop() -> Workshop {
  listing = sample_listing()
  Workshop {
    listing,
    time_zone: "UTC",
    starts: listing.date.at(listing.start_time),
    line: full_line(),
  }
}

test "a workshop is open until the moment that it starts" {
  workshop = sample_workshop()
  expect workshop.stage(workshop.starts - 1ms) is :open
  expect workshop.stage(workshop.starts) is :started
  expect Workshop { ..workshop, is_canceled: true }.stage(workshop.starts) is :canceled
}
