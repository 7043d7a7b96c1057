// A strip of months, on which the timeline and the fit chart draw their bars.
import ../rules/months { Month, Span, month_in_year, year_of }
import ../words

// How far along the strip a month begins, as a percentage.
pub fn offset(month: Month, shown: Span) -> F64 {
  F64(month - shown.first) * 100.0 / F64(shown.length())
}

// Draws as much of `months` as is on the strip.
pub view Bar(months: Span, shown: Span, children: view(), ...span) {
  if months.first <= shown.last and months.last >= shown.first {
    left = offset(max(months.first, shown.first), shown)
    right = offset(min(months.last, shown.last) + 1, shown)
    <span class="bar" style.left="{left}%" style.width="{right - left}%" ...>children()</span>
  }
}

pub view Track(shown: Span, children: view()) {
  <div class="track">
    for month in shown.first..=shown.last if month_in_year(month) == 1 {
      <i class="new-year" style.left="{offset(month, shown)}%"></i>
    }
    children()
  </div>
}

// A year is named where it begins, if enough of it is on the strip to hold the name.
fn has_year_label(month: Month, shown: Span) -> Bool {
  months_left = min(13 - month_in_year(month), shown.last - month + 1)
  (month_in_year(month) == 1 or month == shown.first)
    and months_left >= min(12, shown.length() / 12)
}

pub view Ruler(shown: Span) {
  <div class="ruler" class.crowded={shown.length() > 48} aria-hidden="true">
    for month in shown.first..=shown.last {
      <span>
        if has_year_label(month, shown) {
          <b>"{year_of(month)}"</b>
        }
        <small>{words.month_name(month).first_bytes(1)}</small>
      </span>
    }
  </div>
}
