// Where the player is leading him.
import ./rules/geometry { Point, point }
import ./rules/valley

pub var pointer: Point? = none

pub fn follow(event: PointerEvent) {
  @pointer = point(event.x, event.y) * (valley.width / event.width)
}

pub fn let_go() { @pointer = none }
