// The plan's unit of time is the calendar month, since nobody can say on which day a coat will fit.
import time { Date }

// A count of months from January of the year 0.
pub type Month = Int

pub fn month_of(date: Date) -> Month { date.year * 12 + date.month - 1 }

pub fn year_of(month: Month) -> Int { month.floor_div(12) }

// Returns 1 for January and 12 for December.
pub fn month_in_year(month: Month) -> Int {
  claim 1 <= result <= 12
  claim month == year_of(month) * 12 + result - 1

  month.floor_mod(12) + 1
}

pub proof fn months_follow_the_calendar(date: Date) {
  claim year_of(month_of(date)) == date.year and month_in_year(month_of(date)) == date.month
}

// A run of months, which includes both of its ends.
pub data Span { first: Month, last: Month } where first <= last

pub fn Span.length(self) -> Int { @last - @first + 1 }

pub fn Span.has(self, month: Month) -> Bool { @first <= month <= @last }

pub fn is_in(spans: [Span], month: Month) -> Bool { spans.any(span => span.has(month)) }

pub fn covers(outer: [Span], inner: [Span]) -> Bool {
  claim result == every month: Month {
    if is_in(inner, month) { is_in(outer, month) }
  }

  for span in inner {
    for month in span.first..=span.last {
      if not is_in(outer, month) { return false }
    }
  }

  true
}

pub fn from_month(spans: [Span], first: Month) -> List<Span> {
  claim every month: Month {
    is_in(result, month) == (month >= first and is_in(spans, month))
  }

  spans
    .filter(span => span.last >= first)
    .map(span => Span { ..span, first: max(span.first, first) })
}

// Whether both lists have some month that's no earlier than `first`.
pub fn overlap_from(first: Month, ones: [Span], others: [Span]) -> Bool {
  claim result == any month: Month {
    month >= first and is_in(ones, month) and is_in(others, month)
  }

  for one in ones {
    for other in others {
      month = max(first, max(one.first, other.first))
      if one.has(month) and other.has(month) {
        prove is_in(ones, month) and is_in(others, month)
        return true
      }
    }
  }

  false
}

// Returns the months of `spans` that aren't in `taken`.
pub fn without(spans: [Span], taken: Span) -> List<Span> {
  claim every month: Month {
    is_in(result, month) == (is_in(spans, month) and not taken.has(month))
  }

  var left = List<Span>()
  for span in spans {
    if span.first < taken.first {
      left.push(Span { ..span, last: min(span.last, taken.first - 1) })
    }

    if span.last > taken.last {
      left.push(Span { ..span, first: max(span.first, taken.last + 1) })
    }
  }

  left
}

// Returns the unbroken runs of months that pass a test, in order.
pub fn runs_where(first: Month, last: Month, passes: fn(Month) -> Bool) -> List<Span> {
  claim every run in result { first <= run.first and run.last <= last }
  claim every month in first..=last { is_in(result, month) == passes(month) }
  claim every later in 0..result.size {
    every earlier in 0..later { result[earlier].last + 1 < result[later].first }
  }

  var runs = List<Span>()
  var month = first
  while month <= last {
    invariant first <= month and every run in runs {
      first <= run.first and run.last + 1 < month and run.last <= last
    }

    invariant every done in first..min(month, last + 1) { is_in(runs, done) == passes(done) }

    start = month
    while month <= last and passes(month) {
      invariant start <= month <= last + 1 and every done in start..month { passes(done) }

      month += 1
    }

    if month > start { runs.push(Span { first: start, last: month - 1 }) }
    month += 1
  }

  runs
}
