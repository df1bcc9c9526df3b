import ./glacier

const him = Glacier(:his, List.filled_by(glacier.joint_count, joint => {
  valley.peak(:his).mix(point(400.0, 500.0), glacier.share_at(joint))
}))

data Scene { she: Beloved, chronicle: Chronicle = Chronicle(), year: Int = 0 }

fn Scene.wait(edit self, years: Int) {
  for _ in 0..years {
    @year += 1
    @she.pass_year(@year, him, edit @chronicle)
  }
}

fn Scene.answers(self) -> List<Deed> {
  @chronicle.events.map(event => event.deed).filter(deed => deed is not :approached(_))
}

test "the same seed is the same glacier, and seeds give every nature" {
  expect Temperament(7) == Temperament(7)
  expect Set.of(List.filled_by(60, seed => Temperament(seed).nature)).size == 6
}

test "she likes her favorite gesture best, and tires of a repeated one" {
  her = Temperament { ..Temperament(1), nature: :musical }
  expect [her.delight(:sway, none), her.delight(:sway, :sway)] == [4, 2]
  expect [her.delight(:nudge, :sway), her.delight(:nudge, :nudge)] == [2, 1]
}

test "she looks up in her own year, and not before" {
  var scene = Scene { she: Beloved(each(0..6)) }
  scene.wait(scene.she.temperament.nature.notice_year - 1)
  expect scene.she.mood == :aloof
  scene.wait(1)
  expect scene.she.mood == :attentive
}

test "she answers each gesture in turn with a smaller one, and comes closer" {
  var scene = Scene { she: Beloved(1) }
  scene.she.notice(Overture { gesture: :sway, reach: point(0.0, 20.0) })
  scene.she.notice(Overture { gesture: :nudge })
  scene.she.notice(Overture { gesture: :nudge })
  scene.she.notice(Overture { gesture: :linger })
  scene.wait(3500)
  expect scene.answers() == [:swayed(point(0.0, 12.0)), :gave(point(460.0, 605.0)), :hesitated(140)]
  expect scene.she.ice.snout().x < 860.0
}

test "her sway is a real movement, along the same line as his" {
  var scene = Scene { she: Beloved(1) }
  scene.she.notice(Overture { gesture: :sway, reach: point(0.0, 20.0) })
  while scene.she.mood is not :answering(_) { scene.wait(1) }
  var heights = List<F64>()
  while scene.she.mood is :answering(_) {
    expect scene.she.ice.snout().x == 1010.0
    heights.push(scene.she.ice.snout().y)
    scene.wait(1)
  }

  expect 10.0 < heights[125] - heights[175] < 14.0
}

test "she retreats for exactly six centuries, and answers what she owes afterward" {
  var scene = Scene { she: Beloved(1) }
  scene.wait(1200)
  scene.she.notice(Overture { gesture: :linger })
  scene.wait(each(0, 20))
  scene.she.take_fright(scene.year, edit scene.chronicle)
  scene.wait(599)
  expect scene.she.mood is :retreating(_)
  expect scene.she.ice.snout().distance_to(valley.refuge(:hers)) < 5.0
  scene.wait(1)
  expect scene.she.mood == :attentive
  scene.wait(1200)
  expect scene.answers() is [:retreated(_, 600), :hesitated(140)]
}

test "an answer that's interrupted is recorded only as far as it got" {
  var scene = Scene { she: Beloved(1) }
  scene.she.notice(Overture { gesture: :linger })
  while scene.she.mood is not :answering(_) { scene.wait(1) }
  years = each(3, 90)
  scene.wait(years)
  scene.she.take_fright(scene.year, edit scene.chronicle)
  expect scene.answers() == if years == 3 { [] } else { [:hesitated(90)] }
}
