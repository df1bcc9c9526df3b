// The boulders that he or the couple can nudge, and the small stones that she sends back.
import random
import ./geometry { Area, Point, point }
import ./valley { floor, middle }

const nudge_distance = 120.0

// A stone that set off from `from` in the year `since`, and slows until it rests at `to`.
pub data Stone { from: Point, to: Point, since: Int = 0, radius: F64 }

// How far along its way the stone is, from 0 to 1.
pub fn Stone.progress(self, year: Int) -> F64 {
  years = 15.0 * @from.distance_to(@to).sqrt()
  if F64(year - @since) >= years { return 1.0 }
  1.0 - (1.0 - F64(year - @since) / years).powi(2)
}

pub fn Stone.place(self, year: Int) -> Point { @from.mix(@to, @progress(year)) }
pub fn Stone.is_rolling(self, year: Int) -> Bool { @progress(year) < 1.0 }

// Sets the stone rolling if a snout is pushing into it, and says whether it did.
pub fn Stone.push(edit self, year: Int, snout: Point, velocity: Point, girth: F64) -> Bool {
  claim if result { identical(@from, old @to) }
  claim if result and 0.0 <= girth <= 58.0 and 0.0 <= @radius <= 22.0 {
    not (snout.distance_to(@from) > 80.0)
  }

  self = @pushed(year, snout, velocity, girth) else return false
  true
}

// The stone as this snout would set it rolling, or none if it would stay put.
pub fn Stone.pushed(self, year: Int, snout: Point, velocity: Point, girth: F64) -> Stone? {
  claim if result is some(rolling) {
    identical((rolling.from, rolling.radius), (@to, @radius))
      and not (snout.distance_to(@to) > girth + @radius)
  }

  if @is_rolling(year) or snout.distance_to(@to) > girth + @radius { return none }
  away = snout.direction_to(@to)
  if velocity.dot(away) < 0.1 { return none }

  // It mostly goes the way that it's pushed, so a nudge doesn't need careful aim.
  direction = Point {}.direction_to(Point {}.direction_to(velocity) * 2.0 + away)
  to = floor.nearest(@to + direction * nudge_distance)
  if @to.distance_to(to) < nudge_distance / 3.0 { return none }
  Stone { from: @to, to, since: year, radius: @radius }
}

pub fn Stone.is_bound_for(self, place: Point) -> Bool {
  @from.direction_to(@to).dot(@from.direction_to(place)) > 0.5
}

pub fn scatter_boulders(seed: Int) -> List<Stone> {
  claim every boulder in result { 17.0 <= boulder.radius <= 22.0 }

  var chance = random.stream(seed, 1)
  [point(455.0, 520.0), point(330.0, 645.0), point(590.0, 635.0)].map(spot => {
    place = spot + point(chance.float() - 0.5, chance.float() - 0.5) * 44.0
    Stone { from: place, to: place, radius: 17.0 + 5.0 * chance.float() }
  })
}

const gift_ground = Area { left: 120.0, top: 400.0, right: 580.0, bottom: 740.0 }

// Her gift rolls from her snout to a spot in front of him, or as near to that as his side allows.
// Each has its own spot, by the number of gifts before it.
pub fn gift(year: Int, her: Point, him: Point, earlier: Int) -> Stone {
  claim valley.frame.has(result.to) and result.to.x < middle

  turn = F64(earlier) * 2.4
  near = point(him.x.clamp(180.0, 520.0), min(him.y + 105.0, 715.0))
  to = gift_ground.nearest(near + point(60.0 * turn.cos(), 22.0 * turn.sin()))
  Stone { from: her + her.direction_to(to) * 52.0, to, since: year, radius: 10.0 }
}
