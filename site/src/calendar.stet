// The winter's clock, which counts minutes from midnight on 1 December to the end of February.

pub const hour = 60
pub const day = 24 * hour
pub const week = 7 * day
pub const winter_days = 90
pub const winter_length = winter_days * day

// The minutes from `start` up to, but not including, `end`.
pub data Period { start: Int, end: Int } where 0 <= start < end <= winter_length

pub const whole_winter = Period { start: 0, end: winter_length }

pub fn Period.length(self) -> Int { @end - @start }

pub fn Period.has(self, minute: Int) -> Bool { @start <= minute < @end }

pub fn Period.overlap(self, other: Period) -> Period? {
  (start, end) = (max(@start, other.start), min(@end, other.end))
  if start < end { Period { start, end } } else { none }
}

// The period of this length that starts as near to `start` as the winter allows.
pub fn period_near(start: Int, length: Int) -> Period {
  require 1 <= length <= winter_length
  claim result.length() == length
  claim if 0 <= start <= winter_length - length { result.start == start }

  inside = start.clamp(0, winter_length - length)
  Period { start: inside, end: inside + length }
}

pub fn date_text(minute: Int) -> Text {
  days = minute / day
  match days {
    0..=30 => "{days + 1} Dec"
    31..=61 => "{days - 30} Jan"
    62..=89 => "{days - 61} Feb"
    else => "1 Mar"
  }
}

pub fn time_text(minute: Int) -> Text {
  "{(minute % day / hour).zero_pad(2)}:{(minute % hour).zero_pad(2)}"
}

pub fn Period.text(self) -> Text {
  (first_day, last_day) = (date_text(@start), date_text(@end - 1))
  if @start % day == 0 and @end % day == 0 {
    return if first_day == last_day { first_day } else { "{first_day} – {last_day}" }
  }

  from = "{first_day}, {time_text(@start)}"
  to = if @end % day == 0 { "24:00" } else { time_text(@end) }
  if @length() == 1 {
    from
  } else if first_day == last_day {
    "{from} – {to}"
  } else {
    "{from} – {last_day}, {to}"
  }
}

// A length of time in full, such as "2 days 5 min".
pub fn length_text(minutes: Int) -> Text {
  var parts = List<Text>()
  if minutes >= day { parts.push((minutes / day).with_noun("day", "days")) }
  if minutes % day >= hour { parts.push("{minutes % day / hour} h") }
  if minutes % hour > 0 { parts.push("{minutes % hour} min") }
  parts.join(" ")
}
