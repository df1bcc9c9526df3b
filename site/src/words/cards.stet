// The title cards, which remark on what has just happened.
import /site/src/rules/courtship { Beat, Courtship, Cue, ice_age_years }
import /site/src/rules/gestures { Gesture }
import /site/src/rules/marriage { News }

const showing_years = 330
const reading_years = 180

// The aside, in smaller letters, is advice for the player.
pub data Card { since: Int, line: Text, aside: Text = "" }

// A cue's card takes its turn on the screen in this year.
data Turn { cue: Cue, number: Int, since: Int }

pub fn showing(film: Courtship) -> Card? {
  if not film.is_ice_age() { return epilogue(film) }
  turns = running_order(film.cues)
  at = turns.find_last_where(turn => turn.since <= film.year) else return interlude(film, 0)
  free_from = turns[at].since + showing_years
  if film.year < free_from {
    remark(film, turns[at], turns[..at])
  } else {
    interlude(film, free_from)
  }
}

fn running_order(cues: [Cue]) -> List<Turn> {
  var turns = List<Turn>()
  for number, cue in cues {
    since = turn_of(cue, turns) else continue

    // An interruption does away with the cards that were waiting.
    while turns.last() is some(last) and last.since >= since { _ = turns.pop() }
    turns.push(Turn { cue, number, since })
  }

  turns
}

// While a card is being read, a shock interrupts it, her news waits and a small matter is dropped.
// Once they've touched, it's her news that interrupts, and their own deeds that wait.
fn turn_of(cue: Cue, earlier: [Turn]) -> Int? {
  free_from = earlier.last().map(turn => turn.since + reading_years) else showing_years
  match cue.beat {
    // A wish that a tiff has ended waits for the tiff's card.
    :married(:lapsed) if earlier.last()?.cue.beat == :married(:quarreled) => free_from
    :rushed | :touched | :married(_) => cue.year

    // If they repeat a deed that's still waiting, one card does for both.
    :shared(_) if earlier.any(turn => turn.cue.beat == cue.beat and turn.since > cue.year) => none
    :looked_up | :answered(_) | :returned | :relented | :shared(_) => max(cue.year, free_from)
    :made(_) | :bumped => if cue.year >= free_from { cue.year } else { none }
  }
}

fn remark(film: Courtship, turn: Turn, earlier: [Turn]) -> Card {
  (cue, since) = (turn.cue, turn.since)

  // After the touch, a card that wasn't shown doesn't use up a wording.
  times = if cue.beat is :married(_) | :shared(_) {
    earlier.count(other => other.cue.beat == cue.beat)
  } else {
    film.cues[..turn.number].count(other => other.beat == cue.beat)
  }

  choices = lines(cue.beat, cue.year)
  is_favorite = cue.beat == :answered(film.she.temperament.nature.favorite)
  aside = if is_favorite and times == 0 {
    "She seemed especially fond of that."
  } else if film.marriage.wish() is some(wish) {
    how_to_grant(wish.gesture())
  } else {
    advice(cue.beat, times)
  }

  Card { since, line: choices[times % choices.size], aside }
}

fn lines(beat: Beat, year: Int) -> List<Text> {
  match beat {
    :looked_up => ["{in_words(year / 100)} years later, she looked up."]
    :made(gesture) => his_lines(gesture)
    :answered(gesture) => her_lines(gesture)
    :bumped => ["He presented a boulder to nobody in particular.", "He was only tidying."]
    :rushed => [
      "It was all too sudden. Parts of him fell off.",
      "He had done it again. He went to pieces.",
      "She remembered an appointment up the mountain.",
    ]
    :returned => [
      "Six centuries on, she had almost forgotten it.",
      "After six hundred years, she peeped out.",
    ]
    :relented => ["Something in her had begun, very slightly, to melt."]
    :touched => ["They touched. It was heard in three countries."]
    :shared(gesture) => their_lines(gesture)
    :married(news) => married_lines(news)
  }
}

fn his_lines(gesture: Gesture) -> List<Text> {
  match gesture {
    :linger => [
      "He was just about to say something.",
      "He let a forest or two go by.",
      "It was a comfortable silence. Empires rose.",
      "He waited for the right century.",
      "Somewhere, somebody invented the wheel.",
    ]
    :sway => [
      "He attempted a dance.",
      "Nine billion tons, and light on his feet.",
      "Geologists would never explain this part.",
      "He gave her the old side-to-side.",
    ]
    :nudge => [
      "He had brought her a rock.",
      "It was granite. He had been saving it.",
      "He happened to have a rock with him.",
    ]
  }
}

fn her_lines(gesture: Gesture) -> List<Text> {
  match gesture {
    :linger => [
      "She, too, said nothing. It was thrilling.",
      "She sighed. It snowed for a generation.",
      "She kept still, in a way that meant a great deal.",
    ]
    :sway => [
      "She swayed. It might have been subsidence.",
      "She danced a little, when no one was looking.",
      "By now it was practically a tango.",
    ]
    :nudge => [
      "She let fall a pebble, quite by accident.",
      "Another pebble. People would talk.",
      "She had picked out the pink one specially.",
    ]
  }
}

fn their_lines(gesture: Gesture) -> List<Text> {
  match gesture {
    :linger => [
      "They stayed in for a century or two.",
      "They had nothing to say, and said it together.",
      "They sat and watched the forests go by.",
    ]
    :sway => [
      "They danced. The whole valley felt it.",
      "They swayed, and nobody’s toes were crushed.",
      "They still had their old sense of rhythm.",
    ]
    :nudge => [
      "They rearranged the furniture.",
      "A boulder made way for them.",
      "Between them, they moved a rock.",
    ]
  }
}

fn married_lines(news: News) -> List<Text> {
  match news {
    :wished(:linger) => [
      "She thought a picnic might be nice.",
      "It was picnic weather, for an ice age.",
      "She had seen just the spot for a picnic.",
    ]
    :wished(:sway) => [
      "She wondered if he still knew how to dance.",
      "They were playing their song. She wished to dance.",
      "It had been ages since he took her dancing.",
    ]
    :wished(:nudge) => [
      "She felt that a boulder was in the wrong place.",
      "One of the boulders would look better elsewhere.",
      "She had never liked the way the boulders were.",
    ]
    :granted => [
      "It was just what she had wanted.",
      "She was so pleased that something bloomed.",
      "She was delighted, and put a flower in her hair.",
    ]
    :lapsed => [
      "She said that it didn’t matter.",
      "Never mind. It had only been a thought.",
      "She let it go, with a very small avalanche.",
    ]
    :quarreled => [
      "She would not be hurried. A frost set in.",
      "“Is there a fire?” she asked, and stopped.",
      "She had been rushed off her foothills.",
    ]
    :made_up => [
      "Three centuries later, they made up.",
      "He said he was sorry. She had missed him.",
      "Neither could remember what it had been about.",
    ]
  }
}

table how_to_grant(gesture: Gesture) -> Str {
  :linger => "Creep to the blanket, and keep still there."
  :sway   => "To dance, lead them to and fro."
  :nudge  => "Creep up to any boulder, and push it."
}

table advice(beat: Beat, times: Int) -> Str {
  :rushed              | _ => "Keep the thread slack when he goes her way."
  :married(:quarreled) | _ => "Wait until they make up, and then keep the thread slack."
  :looked_up           | _ => "Linger, sway, or nudge a boulder her way."
  :bumped              | _ => "Get behind one, and push it toward her."
  :answered(_)         | 2 => "She likes a little variety."
  :relented            | _ => "The last step is his. Gently."
  _                    | _ => ""
}

// When there's nothing else to say, a few cards mark the time.
fn interlude(film: Courtship, free_from: Int) -> Card? {
  since = film.year - film.year % 500
  if since < free_from or film.year >= since + showing_years { return none }
  (line, aside) = match (since, film.has_touched()) {
    (0, _) =>
      ("He had admired her since the Pleistocene.", "Lead him from just in front of his nose.")
    (9500, _) => ("Then came the last and longest winter.", "")
    (5500, true) => ("They went everywhere together. It wasn’t far.", "")
    (7000, true) => ("They finished each other’s sediments.", "")
    (8500, true) => ("Neither could remember whose gravel was whose.", "")
    (_, false) if film.she.is_willing() =>
      ("She could hardly make it plainer.", "Creep up to her until they touch.")
    (2500, false) => ("The mammoths had begun to gossip.", "To sway, lead him to and fro.")
    (5000, false) =>
      ("Half their time had gone. He did not like to hurry.", "Each answer brings her closer.")
    (8000, false) => ("Only two thousand years remained.", "")
    else => return none
  }

  Card { since, line, aside }
}

fn epilogue(film: Courtship) -> Card? {
  part = (film.year - ice_age_years) / showing_years
  line: Text = match part {
    0 => "And then, all of a sudden, it was spring."
    1 => "The ground had remembered everything."
    2 if not film.has_touched() => "Well. There would be other ice ages."
    2 => "Their waters still meet at the same spot."
    else => return none
  }

  Card { since: ice_age_years + part * showing_years, line }
}

const numbers: List<Text> = [
  "No", "One", "Two", "Three", "Four", "Five", "Six", "Seven", "Eight", "Nine", "Ten", "Eleven",
  "Twelve", "Thirteen", "Fourteen", "Fifteen", "Sixteen", "Seventeen", "Eighteen", "Nineteen",
]

fn in_words(centuries: Int) -> Text {
  thousands = "{numbers[centuries / 10]} thousand"
  if centuries % 10 == 0 { return thousands }
  if centuries < numbers.size { return "{numbers[centuries]} hundred" }
  "{thousands} {numbers[centuries % 10].lower_ascii()} hundred"
}
