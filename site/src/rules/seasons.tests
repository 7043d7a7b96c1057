fn months_worn(season: Season, climate: Climate) -> List<Int> {
  var worn = List<Int>()
  for number in 1..=12 {
    if season.is_on(climate, 2027 * 12 + number - 1) { worn.push(number) }
  }

  worn
}

expect months_worn(:winter, :northern) == [1, 2, 3, 11, 12]
expect months_worn(:winter, :southern) == [5, 6, 7, 8, 9]
expect months_worn(:summer, :northern) == [5, 6, 7, 8, 9]
expect months_worn(:summer, :southern) == [1, 2, 3, 11, 12]
expect months_worn(:mild, :northern) == [3, 4, 5, 9, 10, 11]
expect months_worn(:mild, :southern) == [3, 4, 5, 9, 10, 11]
expect months_worn(:winter, :tropical).is_empty() and months_worn(:mild, :tropical).is_empty()
expect months_worn(:summer, :tropical).size == 12
expect Climate.all.all(climate => months_worn(:all_year, climate).size == 12)
