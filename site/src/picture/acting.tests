import /site/src/rules/players { hold }

test "her eyes are shut until she looks up, and then they're on him" {
  var film = Courtship(1)
  expect faces(film).hers.eyelids == 1.0
  hold(edit film, none, 2500)
  expect faces(film).hers.eyelids < 0.5 and faces(film).hers.gaze.x < -0.9
}

test "he sighs while he lingers, sweats before a rush and blushes after it" {
  var film = Courtship(1)
  hold(edit film, none, 200)
  expect faces(film).his.sigh == 1.0
  hold(edit film, point(1010.0, 380.0), 100)
  hasty = faces(film).his
  expect (hasty.sigh, hasty.sweat, hasty.blush) == (0.0, 1.0, 0.0)
  hold(edit film, point(1010.0, 380.0), 300)
  expect faces(film).his.blush == 1.0
}
