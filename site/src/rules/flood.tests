fn at(column: Int, row: Int) -> Cell { Cell { column, row } }

test "water stays where it's poured in solid corn" {
  water = flood(Field(), at(3, 3))
  expect water.keys() == [at(3, 3)]
}

test "water takes the short way round a loop, and misses a path that only runs beside it" {
  var field = Field()
  field.cut([at(0, 0), at(1, 0), at(2, 0), at(2, 1), at(1, 1), at(0, 1), at(0, 0)])
  field.cut([at(3, 0), at(3, 1)])
  water = flood(field, at(0, 0))
  expect water.size == 6 and not water.has(at(3, 0))
  expect water[at(2, 1)].paces == 3
  expect route(field, at(0, 0), water, at(1, 1)).size == 3
  expect route(field, at(0, 0), water, at(2, 0)) == [at(0, 0), at(1, 0), at(2, 0)]
}

test "water doesn't jump to a cell that isn't a neighbor" {
  var field = Field()
  field.cut([at(0, 0), at(1, 1)])
  expect flood(field, at(0, 0)).size == 1
}
