import ./samples { forked, glacier_in, icy_cells, joined, lying, riding, straight }

test "snow lengthens the tongue and carries every rider one cell" {
  var glacier = glacier_in(straight, [0, 1, 2], [riding(0), riding(2), lying(5)])
  glacier.add_snow(0)
  expect icy_cells(glacier) == [0, 1, 2, 3]
  expect glacier.boulders == [riding(1), riding(3), lying(5)]
}

test "melt shortens every tongue and sets its riders down where they were" {
  var glacier = glacier_in(forked, [0, 1, 2, 6, 7], [riding(2), riding(6), riding(7)])
  glacier.melt_snouts()
  expect icy_cells(glacier) == [0, 1, 6] and glacier.melt == 2
  expect glacier.boulders == [lying(2), riding(6), lying(7)]
}

test "ice pushes a lone boulder, until it joins another in a ridge that the ice flows over" {
  var glacier = glacier_in(straight, [0], [lying(1), lying(3)])
  glacier.add_snow(0)
  expect glacier.boulders == [lying(2), lying(3)]
  for _ in 0..3 { glacier.add_snow(0) }
  expect icy_cells(glacier) == [0, 1, 2, 3, 4]
  expect glacier.boulders == [lying(3), lying(3)]
}

test "ice takes the lower arm, and a lone boulder there doesn't turn it" {
  var glacier = glacier_in(forked, [0, 1], [riding(1), lying(7), lying(8)])
  glacier.add_snow(0)
  expect icy_cells(glacier) == [0, 1, 6] and glacier.boulders[0] == riding(6)
}

test "a ridge far down the lower arm turns the ice aside, and the old tongue stands still" {
  var glacier = glacier_in(forked, [0, 1, 6], [riding(1), riding(6), lying(8), lying(8)])
  expect glacier.route_height(6) == 30 and glacier.route_height(2) == 25
  glacier.add_snow(0)
  expect icy_cells(glacier) == [0, 1, 2, 6]
  expect glacier.boulders[..2] == [riding(2), riding(6)]
}

test "a second ridge turns the ice back" {
  glacier = glacier_in(forked, [0, 1], [lying(8), lying(8), lying(3), lying(3)])
  expect glacier.next_cell(1) == 6
}

test "every boulder in a ridge counts, and riders and lone boulders don't" {
  ridges = [lying(6), lying(6), lying(6), lying(8), lying(8)]
  glacier = glacier_in(forked, [0, 1, 6, 7], ridges + [riding(6), riding(7), riding(7), lying(3)])
  expect glacier.route_height(6) == 60 and glacier.route_height(2) == 25
}

test "boulders in a lake make no ridge" {
  expect glacier_in(forked, [0, 1], [lying(9), lying(9)]).route_height(6) == 10
}

test "ice that reaches a lake melts there, and its boulder stays for good" {
  var glacier = glacier_in(straight, [0, 1, 2, 3, 4, 5], [riding(5)])
  for _ in 0..2 { glacier.add_snow(0) }
  expect (glacier.units(), glacier.snowfall, glacier.melt) == (6, 2, 2)
  expect glacier.boulders == [lying(6)]
}

test "a side glacier pushes a boulder onto the main one" {
  var glacier = glacier_in(joined, [0, 1, 2, 4, 5], [lying(3), riding(1)])
  glacier.add_snow(2)
  expect glacier.boulders == [riding(4), riding(1)]
}

test "a valley with no ice has nothing to melt, and snow starts a new glacier" {
  var glacier = glacier_in(straight, [], [lying(0)])
  glacier.melt_snouts()
  expect glacier.melt == 0
  glacier.add_snow(0)
  expect icy_cells(glacier) == [0] and glacier.boulders == [lying(1)]
}
