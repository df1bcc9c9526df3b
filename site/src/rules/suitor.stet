// The glacier whom the player leads.
import ./beloved { Beloved }
import ./braking
import ./contact
import ./drape
import ./geometry { Point, at_angle, mix, ramp }
import ./gestures { still_speed }
import ./glacier { Glacier }
import ./stones { Stone }
import ./valley
import ./watcher { Urge }

// He creeps after a lead that's within this distance of his snout, and hurries after any other.
pub const gentle_reach = 150.0
pub const creeping_speed = 0.52
const hurrying_speed = 1.2

// To come at her faster than this, from nearer than this, is a rush.
const rushing_speed = 0.75
const alarming_distance = 370.0
const embarrassed_years = 240
const icebergs_in_a_rush = 4

pub type Suitor {
  pub ice: Glacier,
  pub readonly icebergs: List<Stone> = [],
  rushed_in: Int? = none,
}

pub fn Suitor.new() -> Suitor { Suitor { ice: drape.at_home(:his) } }

// The velocity at which a snout would like to follow a lead.
pub fn following(snout: Point, lead: Point?) -> Point {
  goal = valley.floor.nearest(lead else return Point {})
  distance = snout.distance_to(goal)
  pace = mix(creeping_speed, hurrying_speed, ramp(distance, gentle_reach, gentle_reach + 100.0))
  snout.direction_to(goal) * min(pace, distance * 0.025)
}

// This is 0 at a creep, and 1 at a speed that would frighten her.
pub fn Suitor.haste(self) -> F64 { ramp(@ice.velocity.length(), creeping_speed, rushing_speed) }

pub fn Suitor.is_embarrassed(self, year: Int) -> Bool {
  @rushed_in is some(since) and year - since < embarrassed_years
}

// A rush frightens her off, so it must never end in a touch. If she's willing, he may already be
// too near to stop short when he gets up to speed. Then it isn't a rush, and he touches her.
pub fn Suitor.is_rushing(self, year: Int, hers: Glacier) -> Bool {
  not @is_embarrassed(year)
    and @is_alarming(@ice.velocity, hers.snout())
    and braking.room_to_stop(@ice, hers) >= 0.0
}

fn Suitor.is_alarming(self, velocity: Point, her: Point) -> Bool {
  snout = @ice.snout()
  snout.distance_to(her) < alarming_distance
    and velocity.dot(snout.direction_to(her)) > rushing_speed
}

// Returns the places where the icebergs will run aground.
pub fn Suitor.shed_icebergs(edit self, year: Int) -> List<Point> {
  @rushed_in = year
  snout = @ice.snout()
  shed = List.filled_by(icebergs_in_a_rush, i => {
    wobble = F64((year + i * 7) % 11) / 10.0
    direction = at_angle(-0.35 + 0.62 * F64(i) + 0.2 * wobble)
    to = valley.lowland.nearest(snout + direction * (125.0 + 55.0 * wobble))
    Stone { from: snout + direction * 45.0, to, since: year, radius: 22.0 - 8.0 * wobble }
  })

  @icebergs.extend(shed)
  shed.map(iceberg => iceberg.to)
}

// Three things hold him back. His berth keeps him on his own side of her, and `fastest_advance`
// slows him early for her ice. But those only limit how fast he'd like to go east. So braking has
// the last word, since it allows for his weight and for both whole bodies, whichever way he goes.
pub fn Suitor.pass_year(edit self, year: Int, lead: Point?, she: Beloved) -> Urge {
  (snout, her) = (@ice.snout(), she.ice.snout())
  led = following(snout, lead)
  var wanted = copy led
  if @is_embarrassed(year) {
    wanted = following(snout, snout - snout.direction_to(her) * 8.0)
  } else if not @is_alarming(wanted, her) {
    wanted.x = min(wanted.x, (her.x - berth(she.is_willing()) - snout.x) * 0.025)
  }

  wanted.x = min(wanted.x, @fastest_advance(she))

  // Only a step that the player leads may make the touch.
  is_stepping = min(led.length(), wanted.length()) > still_speed
  braking.creep_near(she.ice, edit @ice, wanted, may_touch: is_stepping and she.is_willing())

  if @is_embarrassed(year) { return :recoiling }
  is_lunging = @is_alarming(wanted, her) or @is_alarming(@ice.velocity, her)
  if is_lunging { :lunging(lead) } else { :following(lead) }
}

// Unless he's rushing or recoiling, he keeps this far to the west of her snout, so that he can't
// creep up on her or around her. When she's willing, it's near enough to touch.
table berth(is_she_willing: Bool) -> F64 {
  false => 150.0
  true  => 60.0
}

// This goes by the nearest of her ice, and holds even in a rush, when he has no berth. It's
// negative if her ice comes at him, so he gives way. When she's willing he may creep the rest of
// the way.
fn Suitor.fastest_advance(self, she: Beloved) -> F64 {
  slowing = (contact.room_ahead(@ice, she.ice) - 15.0) * 0.07
  if she.is_willing() { max(slowing, creeping_speed) } else { slowing }
}
