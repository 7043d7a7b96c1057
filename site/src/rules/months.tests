test "December and January are neighbors" {
  december = month_of(Date { year: 2026, month: 12, day: 31 })
  january = month_of(Date { year: 2027, month: 1, day: 1 })
  expect january == december + 1
  expect (year_of(december), month_in_year(december)) == (2026, 12)
  expect (year_of(january), month_in_year(january)) == (2027, 1)
}

test "the runs hold just the months that pass, and never touch" (passing: List<Bool>) {
  runs = runs_where(0, passing.size - 1, month => passing[month])
  for month, passes in passing { expect runs.any(run => run.has(month)) == passes }
  for i in 1..runs.size { expect runs[i - 1].last + 1 < runs[i].first }
}
