import /site/src/helpers/players { await_wish, grant, hold, hurry, wedded }

test "her eyes are shut until she looks up, and then they're on him" {
  var film = Courtship(1)
  expect faces(film).hers.eyelids == 1.0
  hold(edit film, none, 2500)
  expect faces(film).hers.eyelids < 0.5 and faces(film).hers.gaze.x < -0.9
}

test "he sighs while he lingers, sweats before a rush and blushes after it" {
  var film = Courtship(1)
  hold(edit film, none, 200)
  expect faces(film).his.sigh == 1.0
  hold(edit film, point(1010.0, 380.0), 100)
  hasty = faces(film).his
  expect (hasty.sigh, hasty.sweat, hasty.blush) == (0.0, 1.0, 0.0)
  hold(edit film, point(1010.0, 380.0), 300)
  expect faces(film).his.blush == 1.0
}

test "she looks up at her wish, and is delighted for a while when it's granted" {
  var film = wedded(2)
  _ = await_wish(edit film)
  expect faces(film).hers.gaze.y < -0.5 and faces(film).hers.delight == 0.0
  grant(edit film)
  expect faces(film).hers.delight == 1.0 and faces(film).hers.smile == 1.0
  hold(edit film, none, 250)
  expect faces(film).hers.delight == 0.0
}

test "in a tiff she looks away and he's wretched, until they make up" {
  var film = wedded(1)
  hurry(edit film, point(1.0, 0.0), 500)
  sulking = faces(film)
  expect sulking.hers.gaze.x > 0.9 and sulking.hers.smile < 0.0 and sulking.hers.love == 0.0
  expect sulking.his.smile == -1.0 and sulking.his.love == 0.0
  hold(edit film, none, 300)
  expect faces(film).hers.gaze.x < -0.9 and faces(film).his.smile == 1.0
}
