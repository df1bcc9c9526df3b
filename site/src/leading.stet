// Where the player is leading him, by the pointer or the arrow keys.
import ./rules/geometry { Point, point }
import ./rules/suitor { gentle_reach }
import ./rules/valley

var pointer: Point? = none
var held_keys = Set<Text>()

pub fn place_of(event: PointerEvent) -> Point {
  point(event.x, event.y) * (valley.width / event.width)
}

pub fn follow(event: PointerEvent) { @pointer = place_of(event) }
pub fn let_go() { @pointer = none }

// The keys hold the lead just ahead of his front, or far ahead with Shift.
pub fn lead(front: Point) -> Point? {
  way = point(axis("ArrowLeft", "ArrowRight"), axis("ArrowUp", "ArrowDown"))
  if way == Point {} { return @pointer }
  reach = gentle_reach * (if @held_keys.has("Shift") { 1.8 } else { 0.7 })
  front + Point {}.direction_to(way) * reach
}

fn axis(backward: Str, forward: Str) -> F64 {
  (if @held_keys.has(forward) { 1.0 } else { 0.0 })
    - (if @held_keys.has(backward) { 1.0 } else { 0.0 })
}

// A key is noted even while he can't be led, but then the arrows still scroll the page.
pub fn press(event: KeyEvent, is_leading: Bool) {
  if event.alt or event.ctrl or event.meta { return }
  @held_keys.add(event.key)
  if is_leading and event.key.starts_with("Arrow") {
    event.prevent_default()
    let_go()
  }
}

pub fn release(event: KeyEvent) { @held_keys.swap_remove(event.key) }

// A key that's let go in another window is never reported.
task release_all {
  loop {
    await Window.wait_for(["blur"])
    @held_keys = Set<Text>()
  }
}
