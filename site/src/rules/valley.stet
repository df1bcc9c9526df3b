// The set on which the film is shot. Everything is measured in the picture's own units.
import ./geometry { Area, Point, point }

pub const width = 1280.0
pub const height = 800.0
pub const middle = width / 2.0
pub const frame = Area { left: 0.0, top: 0.0, right: width, bottom: height }

// The lowland is all the level ground, and the floor is the part where a snout has room to go.
pub const lowland = Area { left: 40.0, top: 340.0, right: 1240.0, bottom: 775.0 }
pub const floor = Area { left: 110.0, top: 375.0, right: 1170.0, bottom: 705.0 }

// A glacier's `girth` is half the width of its snout, and `inward` is the way to the other peak.
pub table Side | girth: F64 | inward: F64 {
  his          | 58.0       | 1.0
  hers         | 50.0       | -1.0
}

pub table peak(side: Side) -> Point {
  :his  => point(215.0, 92.0)
  :hers => point(1075.0, 104.0)
}

// Where each snout lies when the film begins.
pub table doorstep(side: Side) -> Point {
  :his  => point(290.0, 440.0)
  :hers => point(1010.0, 410.0)
}

// The place on its own mountain to which a glacier withdraws.
pub table refuge(side: Side) -> Point {
  :his  => point(232.0, 232.0)
  :hers => point(1060.0, 240.0)
}
