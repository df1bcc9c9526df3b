// Whatever he does beside a willing glacier, only a step of his makes the touch, and a rush never
// does.
import random { Rng }
import /site/src/helpers/maps { summary_of }
import /site/src/helpers/players { beats, creep, hold, hold_key, lunge, play_out, touch, woo }
import ./geometry { at_angle, point }

test "once she's willing she waits beside him, and the last step is his" {
  var film = Courtship(1)
  woo(edit film)
  hold(edit film, none, 2000)
  expect film.he.ice.snout().distance_to(film.she.ice.snout()) < 151.0
  expect not film.has_touched()

  touch(edit film)
  meeting = film.chronicle.first_touch() else panic("they haven't touched")
  expect meeting.year == film.year
  expect meeting.place.distance_to(film.he.ice.snout()).is_near(58.0, 1.0)
  expect meeting.place.distance_to(film.she.ice.snout()).is_near(50.0, 1.0)
}

// It's year 4,000, and she has just become willing.
fn wooed_by_the_keys() -> Courtship {
  var film = Courtship(3)
  for _ in 0..8 {
    for way in [1.0, -1.0, 1.0, -1.0] { hold_key(edit film, point(0.0, way), 50) }
    hold(edit film, none, 300)
  }

  film
}

test "if he takes a small step and stops, she comes to his side and waits there for good" {
  var film = wooed_by_the_keys()
  hold_key(edit film, point(1.0, 0.0), 90)
  hold(edit film, none, 1910)
  expect not film.has_touched()
  expect film.he.ice.snout().distance_to(point(337.0, 509.0)) < 1.0
  expect film.he.ice.snout().distance_to(film.she.ice.snout()) <= 150.0
  expect film.she.ice.velocity.length() < 0.001 and contact.find(film.he.ice, film.she.ice) is none
  play_out(edit film)
  expect summary_of(film).contains("rivers that never meet")
}

test "with or without a small step before it, his last step touches her" {
  var film = wooed_by_the_keys()
  hold_key(edit film, point(1.0, 0.0), each(0, 90))
  hold(edit film, none, 6000 - film.year)
  hold_key(edit film, point(1.0, 0.0), 200)
  expect film.chronicle.first_touch()?.year == 6079 and film.he.icebergs.is_empty()
}

// The film, and the last year in which he was going anywhere or being pulled.
data Tryst { film: Courtship, stepped_in: Int = 0 }

fn Tryst.is_open(self) -> Bool { @film.is_ice_age() and not @film.has_touched() }

// Leads him this far from his snout, or not at all.
fn Tryst.pass_year(edit self, pull: Point?) {
  if not @is_open() { return }
  @film.pass_year(pull.map(it => @film.he.ice.snout() + it))
  if pull is not none or @film.he.ice.velocity.length() > 0.07 { @stepped_in = @film.year }
  if not @film.has_touched() { return }
  expect @film.year - @stepped_in <= 30
  expect @film.she.is_willing()
  expect @film.cues.all(cue => cue.beat != :rushed or @film.year > cue.year + 600)
}

// He creeps for up to this many years, and is let go once he's within `room` of her ice.
fn Tryst.creep(edit self, way: Point, years: Int, room: F64) {
  for _ in 0..years {
    if contact.room_ahead(@film.he.ice, @film.she.ice) < room { return }
    @pass_year(way * 105.0)
  }
}

fn Tryst.wait(edit self, years: Int) {
  for _ in 0..years { @pass_year(none) }
}

// She has just become willing, and is still on her way to him.
fn tryst_at(place: Point) -> Tryst {
  var film = Courtship(1)
  creep(edit film, place, 1500)
  woo(edit film, place: place)
  expect film.she.is_willing()
  Tryst { film }
}

// Leaves her a sway and a nudge to answer, though he hasn't moved.
fn offer_unseen(edit film: Courtship, reach: Point) {
  film.she.notice(Overture { gesture: :sway, reach })
  film.she.notice(Overture { gesture: :nudge })
}

fn any_way(edit chance: Rng) -> Point { at_angle(chance.float() * 6.283) }

const places = [point(290.0, 440.0), point(480.0, 620.0), point(700.0, 380.0), point(990.0, 560.0)]

test "wherever he stops she waits beside him, whatever she has to answer, and he can still touch her" {
  set_time_limit(300s)
  start = tryst_at(each(places))
  var waits = 0
  for seed in 0..24 {
    var tryst = copy start, chance = random.new(seed)
    tryst.wait(chance.below(500))

    // She owes him a sway in any direction, and a nudge.
    offer_unseen(edit tryst.film, any_way(edit chance) * 40.0)
    for _ in 0..3 {
      tryst.creep(any_way(edit chance), chance.below(200), 30.0)
      toward_her = tryst.film.he.ice.snout().direction_to(tryst.film.she.ice.snout())
      tryst.creep(toward_her, chance.below(200), 5.0 + 15.0 * chance.float())
      tryst.wait(chance.below(200))
    }

    tryst.wait(2200)
    if not tryst.is_open() { continue }
    waits += 1

    // She keeps farther from the valley's edges than he does.
    (him, her) = (tryst.film.he.ice.snout(), tryst.film.she.ice.snout())
    if him.x > 190.0 and him.y < 650.0 { expect him.distance_to(her) <= 150.0 }
    creep(edit tryst.film, her, 400)
    expect tryst.film.has_touched() and tryst.film.he.icebergs.is_empty()
  }

  expect waits >= 15
}

test "from any side and any distance, a lunge may touch her or send her off, but never both" {
  set_time_limit(300s)
  var start = tryst_at(each(places)), touches = 0, rushes = 0
  start.wait(1500)
  for seed in 0..30 {
    var beside = copy start, chance = random.new(seed)

    // He hurries up or down the valley, and comes at her before she has caught up.
    aside = point(0.0, if chance.chance(0.5) { 270.0 } else { -270.0 })
    for _ in 0..chance.below(200) { beside.pass_year(aside) }
    beside.creep(point(1.0, 0.0), chance.below(200), 5.0 + 30.0 * chance.float())
    for turn in -3..=3 {
      var tryst = copy beside
      way = tryst.film.he.ice.snout().direction_to(tryst.film.she.ice.snout())
      for _ in 0..120 {
        tryst.pass_year((way + way.across() * (F64(turn) * 0.25)) * 400.0)
      }

      if tryst.film.he.icebergs.is_empty() {
        if not tryst.is_open() { touches += 1 }
        continue
      }

      rushes += 1
      tryst.creep(way, 600, -99.0)
      expect tryst.film.chronicle.events.any(event => event.deed is :retreated(_, 600))
    }
  }

  expect touches >= 20 and rushes >= 20
}

test "however near he is when he lunges, he either frightens her or touches her, but not both" {
  set_time_limit(300s)
  var creeping = Courtship(1), rushes = 0
  woo(edit creeping)
  hold(edit creeping, none, 1000)
  while not creeping.has_touched() {
    var film = copy creeping
    lunge(edit film, 0.0, 100)
    expect beats(film).has(:rushed) != beats(film).has(:touched)
    if beats(film).has(:rushed) { rushes += 1 }
    creep(edit creeping, creeping.she.ice.snout(), 1)
  }

  expect rushes > 10
}

test "a lunge from close below her, with no room to stop short, is a touch and no rush" {
  var film = Courtship(1)
  woo(edit film)
  expect film.year == 4500
  creep(edit film, point(480.0, 705.0), 1500)
  hold(edit film, point(545.0, 705.0), 200)
  hold(edit film, point(1000.0, 400.0), 60)
  expect film.has_touched()
  expect film.he.icebergs.is_empty() and film.she.is_willing()
}

test "a last step that begins in year 9,860 touches her, and one in 9,870 is too late" {
  (begins, touches): (Int, Int?) = each((9860, 9939), (9870, none))
  var film = Courtship(1)
  woo(edit film)
  expect film.year == 4500
  hold(edit film, none, begins - film.year)
  hold_key(edit film, point(1.0, 0.0), last_year - begins)
  expect film.chronicle.first_touch()?.year == touches
}

test "at the very bottom of the valley she waits farther off, and they never touch" {
  var film = Courtship(1)
  woo(edit film)
  creep(edit film, point(480.0, 705.0), 1500)
  hold(edit film, none, 9000 - film.year)
  expect film.she.ice.snout().distance_to(point(625.0, 620.0)) < 0.5
  play_out(edit film)
  expect not film.has_touched()
}
