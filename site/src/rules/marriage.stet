// Their life after the touch: when she wishes, and what comes of it.
import ./geometry { Point }
import ./gestures { Gesture, linger_years, still_speed }
import ./wishes { Wish }

const honeymoon_years = 400
const resting_years = 300
const wishing_years = 1000
const last_wishing_year = 9000
pub const picnic_reach = 50.0
const patient_years = 150
const sulking_years = 300

pub type Mood = content | wishing(Wish) | sulking

// A turn in their life together.
pub type News = wished(Gesture) | granted | lapsed | quarreled | made_up

// What the couple did in one year.
pub data Doings { front: Point, speed: F64, has_swayed: Bool, has_pushed: Bool }

pub type Marriage {
  pub readonly mood: Mood = :content,
  // The mood lasts to the end of this year, if nothing cuts it short.
  pub readonly ends_in: Int = 0,
  // This is the gesture that she'll wish for next, if it can be done.
  turn: Gesture,
  // They have kept still at her picnic's spot for this many years running.
  picnic_years: Int = 0,
  hurried_years: Int = 0,
  // The thread was red in at least one of those years.
  pub readonly is_warned: Bool = false,
}

// No wish is due until it has begun.
pub fn Marriage.new(favorite: Gesture) -> Marriage { Marriage { turn: favorite } }

pub fn Marriage.wish(self) -> Wish? {
  if @mood is :wishing(wish) { wish } else { none }
}

pub fn Marriage.begin(edit self, year: Int) { @become(:content, year + honeymoon_years) }

// Says whether a tiff begins in this year. It ends any wish. A gentle lead that's shaken fast
// enough can keep them just above a creep, but there's no tiff without a red thread.
pub fn Marriage.mind_the_pace(edit self, year: Int, is_hurried: Bool, is_red: Bool) -> Bool {
  claim result
    == (is_hurried
      and old @mood != :sulking
      and old @hurried_years >= 149
      and (is_red or old @is_warned))
  claim if result {
    @mood == :sulking and @ends_in == year + 300
  } else {
    identical((@mood, @ends_in), old (@mood, @ends_in))
  }

  @hurried_years = if is_hurried and @mood != :sulking { @hurried_years + 1 } else { 0 }
  @is_warned = @hurried_years > 0 and (is_red or @is_warned)
  if @hurried_years < patient_years or not @is_warned { return false }
  @become(:sulking, year + sulking_years)
  true
}

// `choose` is asked for a wish in the year that she makes one.
pub fn Marriage.pass_year(
  edit self,
  year: Int,
  doings: Doings,
  choose: fn(Gesture) -> Wish,
) -> News? {
  // She wishes just when one is due, and a wish or a tiff that ends puts the next 300 years on.
  claim (result is some(:wished(_)))
    == (old @mood == :content and year == old @ends_in and year <= 9000)
  claim match result {
    some(:wished(gesture)) => @wish()?.gesture() == gesture and @ends_in == year + 1000
    some(_) => @mood == :content and @ends_in == year + 300
    none => identical((@mood, @ends_in), old (@mood, @ends_in))
  }

  // The deed is never passed over.
  claim if old @mood == :wishing(:dance) { (result == :granted) == doings.has_swayed }
  claim if old @mood == :wishing(:boulder) { (result == :granted) == doings.has_pushed }

  @picnic_years = if @is_picnicking(doings) { @picnic_years + 1 } else { 0 }
  match copy @mood {
    :content if year == @ends_in and year <= last_wishing_year => {
      wish = choose(@turn)
      @turn = after(wish.gesture())
      @become(:wishing(wish), year + wishing_years)
      :wished(wish.gesture())
    }
    :wishing(wish) if @is_granted(wish, doings) => @settle(year, :granted)
    :wishing(_) if year == @ends_in => @settle(year, :lapsed)
    :sulking if year == @ends_in => @settle(year, :made_up)
    else => none
  }
}

fn Marriage.is_picnicking(self, doings: Doings) -> Bool {
  @mood is :wishing(:picnic(spot))
    and doings.speed <= still_speed
    and doings.front.distance_to(spot) <= picnic_reach
}

fn Marriage.is_granted(self, wish: Wish, doings: Doings) -> Bool {
  match wish {
    :picnic(_) => @picnic_years >= linger_years
    :dance => doings.has_swayed
    :boulder => doings.has_pushed
  }
}

table after(gesture: Gesture) -> Gesture {
  :linger => :sway
  :sway   => :nudge
  :nudge  => :linger
}

fn Marriage.settle(edit self, year: Int, news: News) -> News {
  @become(:content, year + resting_years)
  news
}

fn Marriage.become(edit self, mood: Mood, ends_in: Int) {
  @mood = mood
  @ends_in = ends_in
}

// What an onlooker knows of one year: whether they were hurried, whether the thread was red, what
// they did, and what she would wish for if she made a wish in it.
pub data Year { is_hurried: Bool, is_red: Bool, doings: Doings, wish: Wish }

// They completed the deed in the year `last`. A picnic's 150 years all came after she `wished`.
spec fn was_done(wish: Wish, years: [Year], wished: Int, last: Int) -> Bool {
  match wish {
    :picnic(spot) => last - wished >= 150 and was_still_near(spot, years, last - 149, last)
    :dance => years[last].doings.has_swayed
    :boulder => years[last].doings.has_pushed
  }
}

spec fn was_still_near(spot: Point, years: [Year], first: Int, last: Int) -> Bool {
  every at, year in years {
    if first <= at <= last {
      year.doings.speed <= 0.07 and year.doings.front.distance_to(spot) <= 50.0
    }
  }
}

// Plays any life together. A wish is granted only once, only by what she asked for, and only within
// 1,000 years of her asking, with no tiff between.
pub fn grants_fairly(favorite: Gesture, touched_in: u16, years: [Year]) -> ProofOnly<Bool> {
  claim result

  var marriage = Marriage(favorite)
  marriage.begin(touched_in)

  // This is when she made the wish that's still open.
  var open: Int? = none
  spec var is_fair = true
  for at, year in years {
    invariant if marriage.mood is :wishing(wish) {
      open is some(wished)
        and 0 <= wished < at <= wished + 1000
        and identical(wish, years[wished].wish)
        and marriage.ends_in == touched_in + 1 + wished + 1000
        and marriage.picnic_years < at - wished
        and if wish is :picnic(spot) {
          was_still_near(spot, years, at - marriage.picnic_years, at - 1)
        }
    }

    now = at + touched_in + 1
    if marriage.mind_the_pace(now, year.is_hurried, year.is_red) { open = none }
    match marriage.pass_year(now, year.doings, _ => year.wish) {
      some(:wished(_)) => open = at
      some(:granted) => {
        wished = open.take() else return proof_only(false)
        spec is_fair = is_fair
          and wished < at <= wished + 1000
          and was_done(years[wished].wish, years, wished, at)
      }
      some(_) => open = none
      none => {}
    }
  }

  proof_only(is_fair)
}
