// What each face should be showing.
import /site/src/rules/courtship { Courtship }
import /site/src/rules/geometry { Point, point }

// Each feature runs from 0 to 1, but `smile` and `tilt` may be negative too.
pub data Expression {
  gaze: Point = Point {},
  eyelids: F64 = 0.0,
  yearning: F64 = 0.0,
  surprise: F64 = 0.0,
  smile: F64 = 0.0,
  blush: F64 = 0.0,
  sweat: F64 = 0.0,
  sigh: F64 = 0.0,
  love: F64 = 0.0,
  delight: F64 = 0.0,
  tilt: F64 = 0.0,
}

pub Expression is vector

pub data Faces { his: Expression, hers: Expression }
pub Faces is vector

// A glacier's face takes decades to change.
pub fn Faces.eased_toward(self, other: Faces, years: Int) -> Faces {
  other + (self - other) * 0.93.powi(years)
}

pub fn faces(film: Courtship) -> Faces {
  toward_her = film.he.ice.snout().direction_to(film.she.ice.snout())
  has_touched = film.has_touched()
  if not film.is_ice_age() {
    Faces { his: remembering(toward_her, has_touched), hers: remembering(-toward_her, has_touched) }
  } else if film.is_sulking() {
    Faces { his: wretched(toward_her), hers: offended(toward_her) }
  } else if has_touched {
    Faces { his: blissful(toward_her, film.year), hers: her_married_face(film, -toward_her) }
  } else {
    Faces { his: his_face(film, toward_her), hers: her_face(film, -toward_her) }
  }
}

fn his_face(film: Courtship, toward_her: Point) -> Expression {
  if film.he.is_embarrassed(film.year) {
    return Expression {
      gaze: point(-0.7, 0.8),
      eyelids: 0.3,
      yearning: 1.0,
      smile: -0.8,
      blush: 1.0,
      sweat: 1.0,
      tilt: -0.4,
    }
  }

  velocity = film.he.ice.velocity
  is_answered = film.she.mood is :answering(_)
  is_dreaming = film.is_lingering() and not is_answered
  Expression {
    gaze: if velocity.length() > 0.12 { Point {}.direction_to(velocity) } else { toward_her },
    eyelids: if is_dreaming { 0.42 } else { 0.08 },
    yearning: 0.75 - film.he.haste() * 0.6,
    surprise: if is_answered { 1.0 } else { film.he.haste() },
    smile: if film.she.mood is :retreating(_) { -0.6 } else if is_answered { 1.0 } else { 0.35 },
    blush: if is_answered { 0.6 } else { film.she.warmth() * 0.3 },
    sweat: film.he.haste(),
    sigh: if film.is_lingering() { 1.0 } else { 0.0 },
    tilt: (velocity.x + velocity.y).clamp(-0.7, 0.7),
  }
}

fn her_face(film: Courtship, toward_him: Point) -> Expression {
  warmth = film.she.warmth()
  velocity = film.she.ice.velocity
  love = if film.she.is_willing() { 1.0 } else { 0.0 }
  calm = Expression { gaze: toward_him, eyelids: 0.3, smile: warmth, blush: warmth * 0.8, love }
  match film.she.mood {
    :aloof => Expression { gaze: point(0.6, 0.8), eyelids: 1.0, tilt: 0.3 }
    :attentive => calm
    :considering(_) => Expression {
      ..calm,
      gaze: point(0.3, -0.9),
      eyelids: 0.12,
      surprise: 0.5,
      tilt: 0.25,
    }
    :answering(overture) => Expression {
      ..calm,
      yearning: 0.6,
      smile: 1.0,
      blush: 0.5 + warmth * 0.5,
      eyelids: if overture.gesture == :linger { 0.55 } else { 0.2 },
      sigh: if overture.gesture == :linger { 0.7 } else { 0.0 },
      tilt: (velocity.x + velocity.y) * 2.5,
    }
    :retreating(_) => Expression {
      gaze: -toward_him,
      surprise: 1.0,
      yearning: 0.8,
      smile: -0.7,
      tilt: 0.4,
    }
  }
}

const delighted_years = 250

fn her_married_face(film: Courtship, toward_him: Point) -> Expression {
  bliss = blissful(toward_him, film.year + 130)
  if film.marriage.wish() is not none {
    return Expression {
      ..bliss,
      gaze: point(0.6, -0.8),
      eyelids: 0.1,
      yearning: 0.9,
      smile: 0.4,
      love: 0.0,
    }
  }

  granting = film.chronicle.events.last_where(event => event.deed is :granted(_)) else return bliss
  years = film.year - granting.year
  if years >= delighted_years { return bliss }
  Expression {
    ..bliss,
    eyelids: 0.0,
    surprise: 1.0,
    smile: 1.0,
    blush: 1.0,
    delight: 1.0,
    tilt: (F64(years) / 9.0).sin(),
  }
}

fn offended(away: Point) -> Expression {
  Expression { gaze: away + point(0.3, -0.3), eyelids: 0.5, smile: -0.9, tilt: 0.6 }
}

fn wretched(toward_her: Point) -> Expression {
  Expression {
    gaze: toward_her * 0.5 + point(0.0, 0.8),
    eyelids: 0.4,
    yearning: 1.0,
    smile: -1.0,
    sweat: 1.0,
    tilt: -0.3,
  }
}

// Every few centuries, each opens its eyes to check that the other is still there.
fn blissful(gaze: Point, year: Int) -> Expression {
  eyelids = if year % 520 < 170 { 0.3 } else { 1.0 }
  Expression {
    gaze,
    eyelids,
    yearning: 0.5,
    surprise: 0.4,
    smile: 1.0,
    blush: 0.9,
    love: 1.0,
    tilt: gaze.x * 0.5,
  }
}

fn remembering(gaze: Point, has_touched: Bool) -> Expression {
  glow = if has_touched { 0.9 } else { 0.15 }
  Expression { gaze, eyelids: 0.35, yearning: 0.8, smile: glow, blush: glow }
}
