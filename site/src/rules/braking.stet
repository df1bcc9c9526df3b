// A glacier can't stop at once, so one that mustn't touch the other has to look ahead.
import ./contact
import ./drape
import ./geometry { Point }
import ./glacier { Glacier, has_moved_with_weight, top_acceleration }

// This much of a gap can be seen between the ice that's drawn.
const elbow_room = 10.0

// Lets a year pass for a glacier that's on its own. It stops short of the other, unless it
// `may_touch` it.
pub fn creep_near(other: Glacier, edit ice: Glacier, wanted: Point, may_touch: Bool) {
  if may_touch { drape.creep(edit ice, wanted) } else { creep_short_of(other, edit ice, wanted) }
}

// Like `drape.creep`, but it halts instead if going on would leave the two less room to stop in.
pub fn creep_short_of(other: Glacier, edit ice: Glacier, wanted: Point) {
  claim has_moved_with_weight(old ice, ice)

  var halted = copy ice
  drape.creep(edit ice, wanted)
  room = room_to_stop(ice, other)
  if room >= elbow_room { return }
  drape.halt(edit halted)
  if room < room_to_stop(halted, other) { ice = halted }
}

// How narrow the gap would get, up to `elbow_room`, if both halted from now on. They move by turns,
// and it's the turn of `next`. It's negative if they would touch.
pub fn room_to_stop(moved: Glacier, next: Glacier) -> F64 {
  horizon = elbow_room + longest_slide(moved) + longest_slide(next)
  var room = contact.gap(moved, next, horizon)
  if room >= horizon { return elbow_room }

  var one = copy next, other = copy moved
  while one.is_moving() or other.is_moving() {
    drape.halt(edit one)
    room = contact.gap(one, other, room)
    swap(edit one, edit other)
  }

  min(room, elbow_room)
}

// This is twice as far as the snout needs, which allows for the body's catching up.
fn longest_slide(ice: Glacier) -> F64 { ice.velocity.dot(ice.velocity) / top_acceleration }
