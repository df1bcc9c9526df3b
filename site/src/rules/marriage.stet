// Their life after the touch: when she wishes, and what comes of it.
import ./gestures { Gesture }
import ./wishes { Wish }

const honeymoon_years = 400
const resting_years = 300
const wishing_years = 1000
const last_wishing_year = 9000

pub type Mood = unwed | content | wishing(Wish)

// A turn in their life together.
pub type News = wished(Gesture) | lapsed

pub type Marriage {
  pub readonly mood: Mood = :unwed,
  // The mood lasts to the end of this year, if nothing cuts it short.
  pub readonly ends_in: Int = 0,
  // This is the gesture that she'll wish for next, if it can be done.
  pub readonly turn: Gesture,
}

pub fn Marriage.new(favorite: Gesture) -> Marriage { Marriage { turn: favorite } }

pub fn Marriage.wish(self) -> Wish? {
  if @mood is :wishing(wish) { wish } else { none }
}

pub fn Marriage.begin(edit self, year: Int) { @become(:content, year + honeymoon_years) }

// `choose` is asked for a wish in the year that she makes one.
pub fn Marriage.pass_year(edit self, year: Int, choose: fn(Gesture) -> Wish) -> News? {
  match @mood {
    :content if year == @ends_in and year <= last_wishing_year => {
      wish = choose(@turn)
      @turn = after(wish.gesture())
      @become(:wishing(wish), year + wishing_years)
      :wished(wish.gesture())
    }
    :wishing(_) if year == @ends_in => @settle(year, :lapsed)
    else => none
  }
}

table after(gesture: Gesture) -> Gesture {
  :linger => :sway
  :sway   => :nudge
  :nudge  => :linger
}

fn Marriage.settle(edit self, year: Int, news: News) -> News {
  @become(:content, year + resting_years)
  news
}

fn Marriage.become(edit self, mood: Mood, ends_in: Int) {
  @mood = mood
  @ends_in = ends_in
}
