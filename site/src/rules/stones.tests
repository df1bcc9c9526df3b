const resting = Stone { from: point(500.0, 500.0), to: point(500.0, 500.0), radius: 20.0 }

test "a pushed boulder rolls on, slows and stops" {
  var stone = resting
  expect stone.push(100, point(425.0, 500.0), point(0.4, 0.0), 58.0)
  expect stone.place(100) == point(500.0, 500.0)
  expect stone.place(150).x - 500.0 > stone.place(200).x - stone.place(150).x
  expect stone.place(300) == point(620.0, 500.0)
  expect stone.is_bound_for(point(1000.0, 400.0)) and not stone.is_bound_for(point(520.0, 100.0))
}

test "a boulder stays put unless the ice is moving into it" {
  var stone = resting
  expect not stone.push(100, point(400.0, 500.0), point(0.4, 0.0), 58.0)
  expect not stone.push(100, point(425.0, 500.0), point(-0.4, 0.0), 58.0)
  expect not stone.push(100, point(425.0, 500.0), Point {}, 58.0)
  expect stone == resting
}

test "gifts don't land on each other, even when he's far over on her side" {
  spots = List.filled_by(5, i => gift(0, point(1100.0, 700.0), point(900.0, 700.0), i).to)
  for i in 0..5 {
    for j in 0..i { expect spots[i].distance_to(spots[j]) > 18.0 }
  }
}
