import ./helpers { day, month }

test "a child who was never measured has the usual height" {
  growth = Growth { born: day("2024-01-15") }
  expect growth.height_in(month("2024-01")) == 495
  expect growth.height_in(month("2027-01")) == 956
  expect growth.height_in(month("2027-07")) == 993  // Midway from 956 to 1030.
}

test "a child who is a tenth taller than usual stays so" {
  latest = Height { on: day("2028-01-15"), millimeters: 1133 }
  growth = Growth { born: day("2024-01-15"), latest }
  expect growth.height_in(month("2029-01")) == 1206  // 1097 and a tenth.
}

test "there's no height before the month of birth, or from the month of turning 18" {
  growth = Growth { born: day("2027-05-31") }
  expect growth.height_in(month("2027-04")) is none
  expect growth.height_in(month("2027-05")) == 495
  expect growth.height_in(month("2045-04")) is not none
  expect growth.height_in(month("2045-05")) is none
}

test "the projection passes through the measurement, and never shrinks" (
  born: Date,
  latest: Height,
) {
  growth = Growth { born, latest }
  expect growth.height_on(latest.on) == latest.millimeters
  for later in growth.first_month() + 1..=growth.last_month() {
    expect (growth.height_in(later - 1) else panic("no height")) <= (growth.height_in(later) else 0)
  }
}

test "a child grows from 5 to 8 cm in each year from the third birthday to the fourteenth" {
  growth = Growth { born: day("2024-01-15") }
  for year in 2027..2038 {
    expect 50
      <= growth.height_on(day("{year + 1}-01-15")) - growth.height_on(day("{year}-01-15"))
      <= 80
  }
}

test "inches that were typed as centimeters are surprising" {
  (born, on) = (day("2024-01-15"), day("2027-01-15"))
  expect is_surprising(born, Height { on, millimeters: 380 })
  expect is_surprising(born, Height { on, millimeters: 1160 })
  expect not is_surprising(born, Height { on, millimeters: 880 })
}
