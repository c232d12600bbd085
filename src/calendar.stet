// Time passes in weeks, counted from 0 at the start of the first spring.

pub const weeks_per_season = 12
pub const weeks_per_year = 4 * weeks_per_season
pub const years = 6

// The game ends with the last autumn, since nothing could come of one more winter.
pub const total_weeks = years * weeks_per_year - weeks_per_season

// `sunlight` is a percentage of summer's.
pub table Season | title: Str | sunlight: Size {
  spring         | "Spring"   | 80
  summer         | "Summer"   | 100
  autumn         | "Autumn"   | 65
  winter         | "Winter"   | 35
}

pub fn season(week: Size) -> Season { Season.all[week % weeks_per_year / weeks_per_season] }

// These two count from 1, as they're shown.
pub fn year(week: Size) -> Int { week / weeks_per_year + 1 }
pub fn week_of_season(week: Size) -> Int { week % weeks_per_season + 1 }

expect season(11) == :spring and season(12) == :summer and season(48) == :spring
expect year(47) == 1 and year(48) == 2 and week_of_season(12) == 1
expect year(total_weeks - 1) == 6
expect season(total_weeks - 1) == :autumn and season(total_weeks) == :winter
