// A name for each landform, and the story of how it got there.
import /site/src/rules/chronicle { Chronicle, Event, Who }
import /site/src/rules/landscape { Landform }

pub data Entry { key number: Int, name: Text, story: Text, landform: Landform }

// The entries are in the order in which their deeds began.
pub fn entries(chronicle: Chronicle, her_name: Str) -> List<Entry> {
  var found = List<Entry>(), uses = Map<Text, Int>()
  for number, landform in landscape.survey(chronicle).sorted_by(it => it.cause.year) {
    choices = names(landform.cause, her_name)
    edit used = uses.get_or_insert(choices[0], 0)
    round = used / choices.size + 1
    name = "{choices[used % choices.size]}{if round > 1 { " No. {round}" } else { "" }}"
    used += 1
    found.push(Entry { number, name, story: story(landform.cause), landform })
  }

  found
}

fn names(event: Event, her_name: Str) -> List<Text> {
  match (event.deed, event.who) {
    (:hesitated(_), :he) => [
      "Lake Um",
      "Lake Nearly",
      "Second Thoughts Water",
      "Loch Ahem",
      "Cold Feet Mere",
      "Lake Never Mind",
      "The Great Pause",
      "Lake Any Minute Now",
      "Tongue-Tied Water",
      "Lake After You",
    ]
    (:hesitated(_), :she) => [
      "Perhaps Tarn",
      "{her_name}’s Mirror",
      "Little Sigh",
      "We’ll See Pool",
      "Maybe Mere",
    ]
    (:hesitated(_), :both) => ["Lake Contentment", "Sunday Water", "The Long Lie-In"]
    (:approached(_), :she) => [
      "{her_name}’s Glen",
      "Just Passing Dale",
      "Coincidence Combe",
      "Halfway Hollow",
      "One More Step",
    ]
    (:approached(_), _) => [
      "Hopeful Valley",
      "Here Goes Gorge",
      "Good Intentions Valley",
      "Deep Breath Dale",
      "Now or Never Gap",
    ]
    (:wandered(_), :she) => ["Arm’s Length Flats", "The Sidestep"]
    (:wandered(_), _) => ["Nonchalance Flats", "The Long Way Round", "Dither Barrens"]
    (:flowed_together(_), _) => ["The Vale of Us", "Arm-in-Arm Vale", "The Promenade"]
    (:swayed(_), :she) => ["Curtsy Esker", "The Little Shimmy", "Ripple Ridge"]
    (:swayed(_), _) => ["Foxtrot Esker", "Two Left Feet Ridge", "The Great Wiggle", "Waltz Bank"]
    (:nudged(_), _) => ["Present Furrow", "It’s Nothing Really Groove", "Keepsake Cut"]
    (:bumped(_), _) => ["Clumsy Furrow", "Oops Groove"]
    (:gave(_), _) => ["{her_name}’s Gift"]
    (:rushed(_), _) => ["The Blunder Ponds", "The Mortification Pools", "The Cringes"]
    (:retreated(_, _), _) => ["The Cold Shoulders", "Good Day Sir Moraines"]
    (:touched, _) => ["The Meeting of the Waters"]
  }
}

table subject(who: Who) -> Str {
  :he   => "he"
  :she  => "she"
  :both => "they"
}

fn story(event: Event) -> Text {
  deed: Text = match event.deed {
    :hesitated(years) =>
      "{if event.who == :he { "hesitated" } else { "lingered" }} here for {years.with_noun("year")}"
    :approached(_) => if event.who == :he { "came toward her" } else { "came a little closer" }
    :wandered(_) => if event.who == :he {
      "pretended to be going somewhere else"
    } else {
      "moved aside"
    }
    :flowed_together(_) => "flowed this way together"
    :swayed(_) => if event.who == :she { "swayed back, a little" } else { "swayed" }
    :nudged(_) => "nudged a boulder her way"
    :bumped(_) => "bumped into a boulder"
    :gave(_) => "sent this stone over to his side"
    :rushed(icebergs) => "rushed at her, and shed {icebergs.size.with_noun("iceberg")}"
    :retreated(_, years) => "retreated for {years.with_noun("year")}"
    :touched => "first touched, exactly here"
  }

  "In the year {event.year.with_commas()}, {subject(event.who)} {deed}."
}

pub fn summary(found: [Entry]) -> Text {
  lakes = found.count(entry => entry.landform.form is :lake(_, _)).with_noun("lake")
  valleys = found.count(entry => entry.landform.form is :valley(_) | :vale(_)).with_noun("valley")
  gifts = found.count(entry => entry.landform.form is :standing_stone(_)).with_noun("gift")
  have_met = found.any(entry => entry.landform.form is :confluence(_))
  "{lakes}, {valleys}, {gifts}, and two rivers that {if have_met { "become one" } else { "never meet" }}."
}
