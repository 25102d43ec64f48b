// Every outbreak takes place in the same four weeks, which begin on Monday 1 March.

pub const day_count = 28
pub const last_day = day_count - 1

const weekdays: List<Text> = ["Mon", "Tue", "Wed", "Thu", "Fri", "Sat", "Sun"]

// Days count from 0, so day 0 is 1 March.
pub type Day = Int where 0 <= it <= last_day

pub type Occasion = feast | market | wedding | games | meeting

// A village has at most one gathering on a day.
pub data Gathering { name: Text, key day: Day, occasion: Occasion }

pub fn march(date: Int) -> Day {
  require 1 <= date <= day_count

  date - 1
}

pub fn date_of(day: Day) -> Int { day + 1 }

pub fn weekday_of(day: Day) -> Text { weekdays[day % 7] }

pub fn day_name(day: Day) -> Text { "{weekday_of(day)} {date_of(day)} March" }

// Such as "Wedding, Council and Boat race".
pub fn names_of(gatherings: [Gathering]) -> Text { joined(gatherings.map(it => it.name)) }

pub fn joined(take names: List<Text>) -> Text {
  last = names.pop() else return ""
  if names.is_empty() { last } else { "{names.join(", ")} and {last}" }
}

expect day_name(0) == "Mon 1 March"
expect day_name(march(13)) == "Sat 13 March"
expect day_name(last_day) == "Sun 28 March"
