// The 366 days of the calendar, which belong to no year.
import time

pub const day_count = 366

pub data Day { month: time.Month, date: time.Day } where @date <= days_in(@month)

pub table days_in(month: time.Month) -> Int {
  2                 => 29
  4 or 6 or 9 or 11 => 30
  else              => 31
}

pub fn days_of(month: time.Month) -> List<Day> {
  List.filled_by(days_in(month), index => Day { month, date: index + 1 })
}

pub const all_days: List<Day> = List.filled_by(12, index => days_of(index + 1)).flat_map(it => it)

// Its place in `all_days`.
pub fn Day.index(self) -> Int { all_days.find(self) else panic("there's no such day") }

// These two go round from 31 December to 1 January, and back if `count` is negative.
pub fn Day.plus_days(self, count: Int) -> Day { all_days[(@index() + count).floor_mod(day_count)] }

pub fn Day.plus_months(self, count: Int) -> Day {
  month = (@month - 1 + count).floor_mod(12) + 1
  Day { month, date: min(@date, days_in(month)) }
}

pub fn Day.month_name(self) -> Str { time.month_names[@month - 1] }

// Such as "8 January".
pub fn Day.name(self) -> Text { "{@date} {@month_name()}" }

// Such as "01-08", as in a link.
pub fn Day.code(self) -> Text { "{@month.zero_pad(2)}-{@date.zero_pad(2)}" }

pub fn Day.from_code(code: Str) -> Day? {
  claim if result is some(day) { day.code() == code }

  all_days.first_where(day => day.code() == code)
}
