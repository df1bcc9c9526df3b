// How near two glaciers are. Each is taken as a disc of ice around every joint, and all the
// measuring is by `overlap`. `find` decides the touch, so it's the one that's proved. `room_ahead`
// and `gap` only help them to stop short of it.
import ./geometry { Point }
import ./glacier { Glacier, joint_count, last_joint }
import ./valley { frame }

// No radius is over 80, so two discs can't reach each other from this far apart. That saves
// measuring most pairs.
const farthest_reach = 161.0

type Disc { center: Point, radius: F64 }
  claim frame.has(@center) and 1.0 <= @radius <= 80.0

fn disc_at(ice: Glacier, joint: Int) -> Disc {
  Disc { center: ice.spine[joint], radius: ice.bulk_at(joint) }
}

fn discs(ice: Glacier) -> List<Disc> {
  claim result.size == joint_count
  claim every i, disc in result { identical(disc.center, ice.spine[i]) }

  List.filled_by(joint_count, i => disc_at(ice, i))
}

// It's negative if there's a gap between them.
fn overlap(one: Disc, other: Disc) -> F64 {
  one.radius + other.radius - one.center.distance_to(other.center)
}

// The point between two discs at which their edges meet.
fn kiss(one: Disc, other: Disc) -> Point {
  one.center.mix(other.center, one.radius / (one.radius + other.radius))
}

// No part of him, from peak to snout, overlaps any part of her.
pub spec fn are_apart(his: Glacier, hers: Glacier) -> Bool {
  every one in discs(his) { is_clear_of(one, discs(hers)) }
}

spec fn is_clear_of(one: Disc, others: [Disc]) -> Bool {
  every other in others { not (overlap(one, other) > 0.0) }
}

// The place where two glaciers press hardest on each other, or none if they're apart.
pub fn find(his: Glacier, hers: Glacier) -> Point? {
  claim (result is none) == are_apart(his, hers)
  claim if result is some(place) {
    any one in discs(his) {
      any other in discs(hers) {
        overlap(one, other) > 0.0 and identical(place, kiss(one, other))
      }
    }
  }

  (ones, others) = (discs(his), discs(hers))
  (i, j) = try tightest_pair(ones, others)
  kiss(ones[i], others[j])
}

// How far his snout is from the nearest of her ice.
pub fn room_ahead(his: Glacier, hers: Glacier) -> F64 {
  clearance(disc_at(his, last_joint), hers, F64.infinity())
}

// How far any of one's ice is from any of the other's, or `limit` if that's less.
pub fn gap(one: Glacier, other: Glacier, limit: F64) -> F64 {
  // The search is only quick from west to east, and he's the one in the west.
  if one.side == :his { gap_eastward(one, other, limit) } else { gap_eastward(other, one, limit) }
}

// It begins at the snouts, which are usually the nearest, so that most other discs are ruled out.
fn gap_eastward(his: Glacier, hers: Glacier, limit: F64) -> F64 {
  var her_west = frame.right, least = limit
  for center in hers.spine { her_west = min(her_west, center.x) }
  for joint, center in reverse his.spine {
    if may_be_within(least, center.x, her_west) {
      least = clearance(disc_at(his, joint), hers, least)
    }
  }

  least
}

// How far one of his discs is from the nearest of her ice, or `limit` if that's less.
fn clearance(disc: Disc, hers: Glacier, limit: F64) -> F64 {
  var least = limit
  for joint, center in reverse hers.spine {
    if may_be_within(least, disc.center.x, center.x) {
      least = min(least, -overlap(disc, disc_at(hers, joint)))
    }
  }

  least
}

// If this is false, two discs with these centers are more than `distance` apart whatever their
// size, so they needn't be worked out.
fn may_be_within(distance: F64, western_x: F64, eastern_x: F64) -> Bool {
  eastern_x - western_x <= farthest_reach + distance
}

fn tightest_pair(ones: [Disc], others: [Disc]) -> (Int, Int)? {
  claim if result is some(pair) {
    is_overlapping(ones, others, pair)
  } else {
    every one in ones { is_clear_of(one, others) }
  }

  west = western_end(others)
  var deepest = 0.0
  var pair: (Int, Int)? = none
  for i, one in ones {
    invariant if pair is some(found) {
      is_overlapping(ones, others, found)
    } else {
      deepest == 0.0 and every earlier in ones[..i] { is_clear_of(earlier, others) }
    }

    invariant deepest >= 0.0

    if west - one.center.x > farthest_reach {
      prove every other in others { not (overlap(one, other) > 0.0) } by {
        out_of_reach(one, other, west)
      }

      continue
    }

    for j, other in others {
      invariant if pair is some(found) {
        is_overlapping(ones, others, found)
      } else {
        deepest == 0.0
          and is_clear_of(one, others[..j])
          and every earlier in ones[..i] { is_clear_of(earlier, others) }
      }

      if overlap(one, other) > deepest {
        deepest = overlap(one, other)
        pair = (i, j)
      }
    }
  }

  pair
}

spec fn is_overlapping(ones: [Disc], others: [Disc], pair: (Int, Int)) -> Bool {
  (i, j) = pair
  0 <= i < ones.size and 0 <= j < others.size and overlap(ones[i], others[j]) > 0.0
}

fn western_end(body: [Disc]) -> F64 {
  claim result >= 0.0 and every disc in body { result <= disc.center.x }

  var west = frame.right
  for disc in body {
    if disc.center.x < west { west = disc.center.x }
  }

  west
}

proof fn out_of_reach(one: Disc, other: Disc, west: F64) {
  require 0.0 <= west <= other.center.x and west - one.center.x > farthest_reach
  claim not (overlap(one, other) > 0.0)
}
