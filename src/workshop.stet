// A workshop as it's saved. A form shows the message that follows each `where`.
import time
import tzdata
import zone
import ../share/line { Line }
import ../share/stage { Stage }

pub type Title = Text
  where not it.is_blank() and it.char_count() <= 100, "Enter a title of up to 100 characters."

pub type Room = Text
  where not it.is_blank() and it.char_count() <= 80, "Say where it is, in up to 80 characters."

pub type Description = Text
  where it.char_count() <= 2_000, "Keep the description to 2,000 characters."

pub type Audience = all_ages | children | teens | adults

// What the poster says. The date and the times are those on the library's own clock.
pub data Listing {
  title: Title,
  description: Description,
  audience: Audience = :all_ages,
  room: Room,
  date: time.Date,
  start_time: time.TimeOfDay,
  end_time: time.TimeOfDay,
}

pub data Workshop {
  listing: Listing,
  time_zone: Text,
  starts: Moment,  // This is the listing's date and start time, in that zone.
  line: Line,
  is_canceled: Bool = false,
}

pub fn Workshop.ends(self) -> Moment {
  clocks = tzdata.load(@time_zone) else panic("only a known zone is saved")
  match clocks.to_moment(zone.LocalTime { date: @listing.date, time: @listing.end_time }) {
    :unique(moment) | :ambiguous(moment, _) | :skipped(_, moment) => moment
  }
}

// A workshop ends on the day that it starts, however the clocks change.
pub const longest_workshop = 48h

pub fn Workshop.stage(self, now: Moment) -> Stage {
  claim (result is :open) == (not @is_canceled and now < @starts)
  claim (result is :started)
    == (not @is_canceled and @starts <= now < @ends() and now < @starts + 48h)

  if @is_canceled { return :canceled }
  if now < @starts { return :open }

  // The first test saves loading a zone for each of the Desk's past workshops.
  if now >= @starts + longest_workshop or now >= @ends() { :ended } else { :started }
}

pub fn Workshop.is_door_open(self, now: Moment) -> Bool {
  now >= @starts - 1h and @stage(now).is_line_moving()
}
