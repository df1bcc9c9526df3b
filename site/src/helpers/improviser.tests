// A player who makes up a whole film from a seed, for tests that look at every year of one.
import random { Rng }
import /site/src/rules/chronicle { Deed }
import /site/src/rules/courtship { Courtship }
import /site/src/rules/geometry { Point, point }
import /site/src/rules/valley
import ./players { creeping_lead, doting_lead }

type Move = wait | sway(center: Point, reach: Point) | creep(Point) | hurry(Point) | dote

pub type Improviser {
  chance: Rng,
  // Until this year he does nothing that would frighten her, so that some films end in a touch.
  patient_until: Int,
  move: Move = :wait,
  move_ends: Int = 0,
  pub readonly lead: Point? = none,
}

pub fn Improviser.new(seed: Int) -> Improviser {
  var chance = random.stream(seed, 2)
  patient_until = chance.between(0, 9000)
  Improviser { chance, patient_until }
}

pub fn Improviser.play_year(edit self, edit film: Courtship) {
  if film.year >= @move_ends { @choose_move(film) }
  @lead = match @move {
    :wait => none
    :sway(center, reach) => if film.year / 50 % 2 == 0 { center + reach } else { center - reach }
    :creep(goal) => creeping_lead(film, goal)
    :hurry(goal) => goal
    :dote => doting_lead(film)
  }

  film.pass_year(@lead)
}

fn Improviser.choose_move(edit self, film: Courtship) {
  anywhere = point(@chance.float() * valley.width, @chance.float() * valley.height)
  aside = point(@chance.float() - 0.5, @chance.float() - 0.5)
  goal = if @chance.chance(0.5) { anywhere } else { film.she.ice.snout() + aside * 400.0 }
  is_patient = film.year < @patient_until
  @move = match @chance.below(if is_patient { 3 } else { 5 }) {
    0 => :wait
    1 => :sway(film.front(), aside * 140.0)
    2 | 3 => :creep(goal)
    else => :hurry(goal)
  }

  @move_ends = film.year + @chance.between(60, 600)

  // As often as not, he does what she wishes for a while.
  if film.marriage.wish() is not none and @chance.chance(0.5) {
    @move = :dote
    @move_ends += 300
  }
}

pub fn whole_film(seed: Int) -> Courtship {
  var film = Courtship(seed), player = Improviser(seed)
  while not film.is_over() { player.play_year(edit film) }
  film
}

test "among his films are some with each kind of garden, and some with a tiff" {
  set_time_limit(120s)
  deeds = List
    .filled_by(24, seed => whole_film(seed))
    .flat_map(film => film.chronicle.events.map(event => event.deed))
  for deed in [Deed.granted(:linger), :granted(:sway), :granted(:nudge), :quarreled] {
    expect deeds.count(it => it == deed) >= 3
  }
}
