// Their life after the touch: when she wishes, and what comes of it.
import ./geometry { Point }
import ./gestures { Gesture, linger_years, still_speed }
import ./wishes { Wish }

const honeymoon_years = 400
const resting_years = 300
const wishing_years = 1000
const last_wishing_year = 9000
pub const picnic_reach = 50.0
const patient_years = 150
const sulking_years = 300

pub type Mood = unwed | content | wishing(Wish) | sulking

// A turn in their life together.
pub type News = wished(Gesture) | granted | lapsed | quarreled | made_up

// What the couple did in one year.
pub data Doings { front: Point, speed: F64, has_swayed: Bool, has_pushed: Bool }

pub type Marriage {
  pub readonly mood: Mood = :unwed,
  // The mood lasts to the end of this year, if nothing cuts it short.
  pub readonly ends_in: Int = 0,
  // This is the gesture that she'll wish for next, if it can be done.
  turn: Gesture,
  // They have kept still at her picnic's spot for this many years running.
  picnic_years: Int = 0,
  hurried_years: Int = 0,
}

pub fn Marriage.new(favorite: Gesture) -> Marriage { Marriage { turn: favorite } }

pub fn Marriage.wish(self) -> Wish? {
  if @mood is :wishing(wish) { wish } else { none }
}

pub fn Marriage.begin(edit self, year: Int) { @become(:content, year + honeymoon_years) }

// Says whether a tiff begins in this year. It ends any wish.
pub fn Marriage.mind_the_pace(edit self, year: Int, is_hurried: Bool) -> Bool {
  @hurried_years = if is_hurried and @mood != :sulking { @hurried_years + 1 } else { 0 }
  if @hurried_years < patient_years { return false }
  @become(:sulking, year + sulking_years)
  true
}

// `choose` is asked for a wish in the year that she makes one.
pub fn Marriage.pass_year(
  edit self,
  year: Int,
  doings: Doings,
  choose: fn(Gesture) -> Wish,
) -> News? {
  @picnic_years = if @is_picnicking(doings) { @picnic_years + 1 } else { 0 }
  match copy @mood {
    :content if year == @ends_in and year <= last_wishing_year => {
      wish = choose(@turn)
      @turn = after(wish.gesture())
      @become(:wishing(wish), year + wishing_years)
      :wished(wish.gesture())
    }
    :wishing(wish) if @is_granted(wish, doings) => @settle(year, :granted)
    :wishing(_) if year == @ends_in => @settle(year, :lapsed)
    :sulking if year == @ends_in => @settle(year, :made_up)
    else => none
  }
}

fn Marriage.is_picnicking(self, doings: Doings) -> Bool {
  @mood is :wishing(:picnic(spot))
    and doings.speed <= still_speed
    and doings.front.distance_to(spot) <= picnic_reach
}

fn Marriage.is_granted(self, wish: Wish, doings: Doings) -> Bool {
  match wish {
    :picnic(_) => @picnic_years >= linger_years
    :dance => doings.has_swayed
    :boulder => doings.has_pushed
  }
}

table after(gesture: Gesture) -> Gesture {
  :linger => :sway
  :sway   => :nudge
  :nudge  => :linger
}

fn Marriage.settle(edit self, year: Int, news: News) -> News {
  @become(:content, year + resting_years)
  news
}

fn Marriage.become(edit self, mood: Mood, ends_in: Int) {
  @mood = mood
  @ends_in = ends_in
}
