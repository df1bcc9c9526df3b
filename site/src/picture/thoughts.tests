import /site/src/helpers/improviser { Improviser }
import /site/src/rules/courtship { Courtship }
import ./ice { lift }

test "in whole films, the bubble is in the picture and clear of both faces" {
  set_time_limit(120s)
  seed = each(0..30)
  var film = Courtship(seed), player = Improviser(seed)
  while film.is_ice_age() {
    player.play_year(edit film)
    if film.marriage.wish() is none { continue }
    bubble = bubble_at(film.she.ice.snout())
    expect bubble.right <= valley.width and bubble.top > 250.0
    for glacier in [film.he.ice, film.she.ice] {
      expect not bubble.overlaps((glacier.snout() + lift).surroundings(62.0))
    }
  }
}
