test "each unit has its notation" {
  expect Grid.degree.notation(12, :latitude) == "12°N"
  expect Grid.quarter.notation(-3, :latitude) == "0°45'S"
  expect Grid.tenth.notation(123, :longitude) == "12.3°E"
  expect Grid.hundredth.notation(-1_203, :longitude) == "12.03°W"
  expect Grid.thousandth.notation(12_003, :longitude) == "12.003°E"
  expect Grid.minute.notation(725, :latitude) == "12°05'N"
  expect Grid.minute_tenth.notation(7_253, :latitude) == "12°05.3'N"
  expect Grid.half_minute.notation(1_451, :latitude) == "12°05'30\"N"
  expect Grid.second.notation(-43_507, :longitude) == "12°05'07\"W"
}

expect Grid.all.map(grid => grid.per_degree).is_sorted()
