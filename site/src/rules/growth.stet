// Projects a child's height. A child who was 4% above the usual height when last measured is taken
// to stay 4% above it. That's good enough for passing on a coat, and for nothing medical.
import time { Date }
import ./months { Month, month_of }
import ./sizes { ClothesSize }

pub type Millimeters = Int where 200 <= it <= 2200

pub data Height { on: Date, millimeters: Millimeters }

// Children leave the plan when they turn 18.
pub const months_of_childhood = 18 * 12

const days_as_a_newborn = 7

// Ages are counted as if every month had 30 days, which keeps them in step with the plan's months.
const days_a_month = 30

// The usual height at each age in months: roughly the WHO's medians, midway between boys and girls.
const usual_heights: List<(Int, Int)> = [
  (0, 495), (1, 542), (2, 578), (3, 606), (4, 630), (6, 667), (9, 711), (12, 749), (15, 783),
  (18, 815), (24, 871), (36, 956), (48, 1030), (60, 1097), (72, 1156), (84, 1213), (96, 1269),
  (108, 1325), (120, 1382), (132, 1440), (144, 1502), (156, 1562), (168, 1615), (180, 1653),
  (192, 1677), (216, 1696),
]

fn usual_height(age_in_days: Int) -> Int {
  next = usual_heights.find_where(((months, _)) => months * days_a_month > age_in_days)
    else return usual_heights[usual_heights.size - 1].1
  if next == 0 { return usual_heights[0].1 }

  (from_age, from_height) = usual_heights[next - 1]
  (to_age, to_height) = usual_heights[next]
  days_along = age_in_days - from_age * days_a_month
  from_height + (to_height - from_height) * days_along / ((to_age - from_age) * days_a_month)
}

fn day_count(date: Date) -> Int {
  month_of(date) * days_a_month + min(date.day, days_a_month) - 1
}

// `born` may be a due date. A child who has never been measured is taken to be of the usual height.
pub data Growth { born: Date, latest: Height? = none }

pub fn Growth.first_month(self) -> Month { month_of(@born) }

pub fn Growth.last_month(self) -> Month { month_of(@born) + months_of_childhood - 1 }

// The last month that has any of the child's first seven days.
pub fn Growth.last_newborn_month(self) -> Month {
  last_day = Date.of(@born.year, @born.month, @born.day + days_as_a_newborn - 1)
  if last_day is none { @first_month() + 1 } else { @first_month() }
}

pub fn Growth.height_on(self, date: Date) -> Int { @height_at(day_count(date)) }

// Returns the height in the middle of a month, or none outside of childhood.
pub fn Growth.height_in(self, month: Month) -> Int? {
  claim (result is not none) == (@first_month() <= month <= @last_month())

  if not @first_month() <= month <= @last_month() { return none }
  @height_at(month * days_a_month + days_a_month / 2 - 1)
}

// A baby may outgrow a size before the middle of their first month.
pub fn Growth.fits(self, size: ClothesSize, month: Month) -> Bool {
  (@height_in(month) is some(height) and sizes.fits(size, height))
    or @fits_as_a_newborn(size, month)
}

pub fn Growth.has_outgrown(self, size: ClothesSize, month: Month) -> Bool {
  @height_in(month) is some(height) and height > sizes.tallest_for(size) and not @fits(size, month)
}

pub fn Growth.fits_as_a_newborn(self, size: ClothesSize, month: Month) -> Bool {
  @first_month() <= month <= @last_newborn_month() and sizes.fits(size, @height_on(@born))
}

fn Growth.height_at(self, day: Int) -> Int {
  usual = usual_height(day - day_count(@born))
  measured = @latest else return usual
  usual * measured.millimeters / usual_height(day_count(measured.on) - day_count(@born))
}

// Whether a height is so far from the usual one that it may have been mistyped.
pub fn is_surprising(born: Date, height: Height) -> Bool {
  usual = Growth { born }.height_on(height.on)
  (height.millimeters - usual).abs() * 5 > usual
}
