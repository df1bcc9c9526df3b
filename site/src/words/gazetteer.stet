// A name for each landform, and the story of how it got there.
import /site/src/rules/chronicle { Event, Who }
import /site/src/rules/landscape { Landform }

pub data Entry { key number: Int, name: Text, story: Text, landform: Landform }

// The entries go by their deeds' dates, and each one's number is its place in the list. Most deeds
// are dated by when they began, but a journey is by its second stride, and a led sway by its end.
pub fn entries(landforms: [Landform], her_name: Str) -> List<Entry> {
  var found = List<Entry>(), uses = Map<Text, Int>(), tellings = Map<(Text, Who), Int>()
  for number, landform in landforms.sorted_by(it => it.cause.year) {
    choices = names(landform.cause, her_name)
    edit used = uses.get_or_insert(choices[0], 0)
    round = used / choices.size + 1
    name = "{choices[used % choices.size]}{if round > 1 { " No. {round}" } else { "" }}"
    used += 1

    // His sways and theirs share their names, but each has its own wordings.
    edit told = tellings.get_or_insert((choices[0], landform.cause.who), 0)
    found.push(Entry { number, name, story: story(landform.cause, told), landform })
    told += 1
  }

  found
}

fn names(event: Event, her_name: Str) -> List<Text> {
  match (event.deed, event.who) {
    (:hesitated(_), :he) => [
      "Lake Um",
      "Lake Nearly",
      "Second Thoughts Water",
      "Loch Ahem",
      "Cold Feet Mere",
      "Lake Never Mind",
      "The Great Pause",
      "Lake Any Minute Now",
      "Tongue-Tied Water",
      "Lake After You",
    ]
    (:hesitated(_), :she) => [
      "Perhaps Tarn",
      "{her_name}’s Mirror",
      "Little Sigh",
      "We’ll See Pool",
      "Maybe Mere",
    ]
    (:hesitated(_), :both) => ["Lake Contentment", "Sunday Water", "The Long Lie-In"]
    (:approached(_), :she) => [
      "{her_name}’s Glen",
      "Just Passing Dale",
      "Coincidence Combe",
      "Halfway Hollow",
      "One More Step",
    ]
    (:approached(_), _) => [
      "Hopeful Valley",
      "Here Goes Gorge",
      "Good Intentions Valley",
      "Deep Breath Dale",
      "Now or Never Gap",
    ]
    (:wandered(_), :she) => ["Arm’s Length Flats", "The Sidestep"]
    (:wandered(_), _) => ["Nonchalance Flats", "The Long Way Round", "Dither Barrens"]
    (:flowed_together(_), _) => ["The Vale of Us", "Arm-in-Arm Vale", "The Promenade"]
    (:swayed(_), :she) => ["Curtsy Esker", "The Little Shimmy", "Ripple Ridge"]
    (:swayed(_), _) => ["Foxtrot Esker", "Two Left Feet Ridge", "The Great Wiggle", "Waltz Bank"]
    (:nudged(_), :both) => ["Left a Bit Furrow", "Joint Effort Groove", "Spring Cleaning Cut"]
    (:nudged(_), _) => ["Present Furrow", "It’s Nothing Really Groove", "Keepsake Cut"]
    (:bumped(_), _) => ["Clumsy Furrow", "Oops Groove"]
    (:gave(_), _) => ["{her_name}’s Gift"]
    (:rushed(_), _) => ["The Blunder Ponds", "The Mortification Pools", "The Cringes"]
    (:retreated(_, _), _) => ["The Cold Shoulders", "Good Day Sir Moraines"]
    (:touched, _) => ["The Meeting of the Waters"]
    (:granted(:linger), _) => ["Sandwich Gardens", "Crumb Lawn", "Just the Spot"]
    (:granted(:sway), _) => ["The Ballroom Beds", "May I Have This Garden", "Last Waltz Green"]
    (:granted(:nudge), _) => ["The Rockery", "Much Better Gardens", "Yes Dear Bower"]
    (:quarreled, _) => ["Huff Crag", "The Sulks", "Not Speaking Scar", "Nothing’s the Matterhorn"]
  }
}

table subject(who: Who) -> Str {
  :he   => "he"
  :she  => "she"
  :both => "they"
}

// `told` is how many such deeds came before it.
fn story(event: Event, told: Int) -> Text {
  choices = wordings(event)
  "In the year {event.year.with_commas()}, {subject(event.who)} {choices[told % choices.size]}."
}

// Each has to be true of any such deed, however long or short. A wandering may be a recoil.
fn wordings(event: Event) -> List<Text> {
  match (event.deed, event.who) {
    (:hesitated(years), who) => pauses(who, years.with_noun("year"))
    (:approached(_), :she) => [
      "came toward him",
      "happened to move in his direction",
      "drifted his way, and offered no explanation",
      "crept toward him, as if by chance",
    ]
    (:approached(_), _) => [
      "came toward her",
      "headed her way, eyebrows first",
      "advanced upon her, at the pace of a glacier",
      "brought his whole weight her way",
    ]
    (:wandered(_), :she) => [
      "had business in another direction",
      "swept by, on a course of her own",
      "changed her position, and gave no reason",
      "went somewhere other than straight to him",
    ]
    (:wandered(_), _) => [
      "passed this way, which was not the way to her",
      "made a detour of geological importance",
      "went off course, and scuffed the floor",
      "went somewhere other than straight to her",
    ]
    (:flowed_together(_), _) => [
      "flowed this way together",
      "came through here as one",
      "took a stroll of some tonnage",
      "went this way, side by side",
    ]
    (:swayed(_), :he) => [
      "swayed",
      "went to and fro, with feeling",
      "danced, after a fashion",
      "shifted his weight, all of it, back and forth",
    ]
    (:swayed(_), :she) => [
      "swayed back, a little",
      "returned his sway, in miniature",
      "answered with a small dance of her own",
      "allowed herself a little to and fro",
    ]
    (:swayed(_), :both) => [
      "swayed",
      "danced cheek to cheek",
      "rocked to and fro as one",
      "had the dance floor to themselves",
    ]
    (:nudged(_), :both) => [
      "moved a boulder",
      "pushed a boulder out of their way",
      "rearranged the furniture, by one boulder",
    ]
    (:nudged(_), _) => ["nudged a boulder her way"]
    (:bumped(_), _) => ["bumped into a boulder"]
    (:gave(_), _) => ["sent this stone over to his side"]
    (:rushed(icebergs), _) => ["rushed at her, and shed {icebergs.size.with_noun("iceberg")}"]
    (:retreated(_, years), _) => ["retreated for {years.with_noun("year")}"]
    (:touched, _) => ["first touched, exactly here"]
    (:granted(:linger), _) => ["had the picnic that she had wished for"]
    (:granted(:sway), _) => ["had the dance that she had wished for"]
    (:granted(:nudge), _) => ["moved a boulder, as she had wished"]
    (:quarreled, _) => [
      "were hurried, and had a tiff",
      "had words about the pace",
      "went too fast, and fell out over it",
    ]
  }
}

fn pauses(who: Who, time: Str) -> List<Text> {
  match who {
    :he => [
      "hesitated here for {time}",
      "stood here for {time}, on the point of speaking",
      "thought it over here for {time}",
      "spent {time} here, gathering his courage",
    ]
    :she => [
      "lingered here for {time}",
      "kept still here for {time}, meaningfully",
      "let {time} go by here, without a word",
      "stayed here for {time}, and did not say why",
    ]
    :both => [
      "lingered here for {time}",
      "rested here together for {time}",
      "spent {time} here, in no hurry at all",
      "let {time} go by here, and did not miss them",
    ]
  }
}

pub fn summary(found: [Entry]) -> Text {
  lakes = found.count(entry => entry.landform.form is :lake(_, _)).with_noun("lake")
  valleys = found.count(entry => entry.landform.form is :valley(_) | :vale(_)).with_noun("valley")
  gifts = found.count(entry => entry.landform.form is :standing_stone(_)).with_noun("gift")
  gardens = found.count(entry => entry.landform.form is :garden(_))
  keepsakes = if gardens == 0 { gifts } else { "{gifts}, {gardens.with_noun("garden")}" }
  have_met = found.any(entry => entry.landform.form is :confluence(_))
  "{lakes}, {valleys}, {keepsakes}, and two rivers that {if have_met { "become one" } else { "never meet" }}."
}
