// Who she is. A seed settles it, so the same glacier can be courted again.
import random
import ./gestures { Gesture }

// Each nature has a gesture that it likes best, and the year in which it first looks up.
pub table Nature | favorite: Gesture | notice_year: Int {
  wistful        | :linger           | 900
  mischievous    | :sway             | 600
  practical      | :nudge            | 700
  stately        | :linger           | 1100
  musical        | :sway             | 900
  sentimental    | :nudge            | 900
}

const names: List<Text> = [
  "Aletta", "Brenva", "Columbia", "Dagmar", "Eira", "Fiescha", "Gudrun", "Hedda", "Isolde",
  "Malaspina", "Margerie", "Nevada", "Pasterze", "Rosalind", "Solveig", "Vatna",
]

pub data Temperament {
  name: Text,
  nature: Nature,
  // How many years she thinks before she answers.
  deliberation: Int,
  // How fond of him she has to be before she'll be touched.
  reserve: Int,
}

pub fn Temperament.new(seed: Int) -> Temperament {
  var chance = random.new(seed)
  Temperament {
    name: names[chance.below(names.size)],
    nature: Nature.all[chance.below(Nature.all.size)],
    deliberation: chance.between(150, 260),
    reserve: chance.between(19, 25),
  }
}

// How much fonder a gesture makes her. It counts for less if it's the same as the last.
pub fn Temperament.delight(self, gesture: Gesture, last: Gesture?) -> Int {
  (if gesture == @nature.favorite { 4 } else { 2 }) / (if last == gesture { 2 } else { 1 })
}
