// When each kind of clothing is worn, which depends on where a child lives.
import time { Date }
import ./months { Month, month_in_year, month_of }

pub table Climate | label: Str | seasons: Str {
  northern        | "Northern" | "Winter in January"
  southern        | "Southern" | "Winter in July"
  tropical        | "Tropical" | "Summer all year"
}

pub table Season | label: Str {
  winter         | "Winter"
  mild           | "Spring and fall"
  summer         | "Summer"
  all_year       | "All year"
}

// Clothes have longer seasons than the calendar does: a coat comes out in November.
table is_worn_in_north(season: Season, month_in_year: Int) -> Bool {
  :winter   | 1..=3 or 11..=12 => true
  :mild     | 3..=5 or 9..=11  => true
  :summer   | 5..=9            => true
  :all_year | _                => true
  _         | _                => false
}

pub fn Season.is_on(self, climate: Climate, month: Month) -> Bool {
  match climate {
    :northern => is_worn_in_north(self, month_in_year(month))
    :southern => is_worn_in_north(self, (month_in_year(month) + 5) % 12 + 1)  // Six months on.
    :tropical => self is :summer | :all_year
  }
}

// These go by the month on a date, so that they don't depend on how the plan numbers its months.
pub proof fn seasons_follow_the_hemisphere(date: Date) {
  spec month = month_of(date)
  claim Season.winter.is_on(:northern, month) == (date.month >= 11 or date.month <= 3)
  claim Season.winter.is_on(:southern, month) == (5 <= date.month <= 9)
  claim Season.summer.is_on(:northern, month) == (5 <= date.month <= 9)
  claim Season.summer.is_on(:southern, month) == (date.month >= 11 or date.month <= 3)
  claim every climate: Climate {
    Season.mild.is_on(climate, month)
      == (climate != :tropical and (3 <= date.month <= 5 or 9 <= date.month <= 11))
  }

  claim Season.summer.is_on(:tropical, month) and not Season.winter.is_on(:tropical, month)
  claim every climate: Climate { Season.all_year.is_on(climate, month) }
}

pub proof fn winter_follows_the_hemisphere(month: Month) {
  claim Season.winter.is_on(:northern, month) == (not 4 <= month_in_year(month) <= 10)
  claim Season.winter.is_on(:southern, month) == (5 <= month_in_year(month) <= 9)

  // Nobody is sent a snowsuit for weather that calls for a swimsuit.
  claim every climate: Climate {
    not (Season.winter.is_on(climate, month) and Season.summer.is_on(climate, month))
  }
}
