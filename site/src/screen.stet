// The canvas, and the loop that paints it.
import browser
import ./leading
import ./picture/acting { Faces }
import ./picture/lettering { Label }
import ./picture/props
import ./picture/raster
import ./picture/scene { Ending, Scenery }
import ./picture/strokes { Pen, pen_of, ready }
import ./projector
import ./tour

// This is made when the ten thousand years are up.
pub var ending: Ending? = none

// This is in CSS pixels.
var shown_width = raster.columns

live label_size = lettering.size_at(@shown_width)

live labels: List<Label> = if projector.film.is_over() and @ending is some(ending) {
  lettering.labels(ending.sights, ending.atlas.footprints, @label_size)
} else {
  []
}

fn project(canvas: HTMLCanvasElement) {
  ResizeObserver(_ => measure(canvas)).observe(canvas)
  scenery = Scenery(Window.matches_media("(prefers-reduced-motion: reduce)"))
  loop { await show_reel(pen_of(canvas), scenery) }
}

fn measure(canvas: HTMLCanvasElement) {
  width = canvas.get_bounding_client_rect().width.floor().to_int_clamped()

  // A picture that isn't shown has no width.
  if width > 0 { @shown_width = width }
}

// Paints each frame of one film, and returns when another is put in the projector.
fn show_reel(pen: Pen, scenery: Scenery) {
  reel = projector.reel
  var faces = acting.faces(projector.film), year = projector.film.year, now = 0.0
  @ending = none
  while projector.reel == reel {
    faces = faces.eased_toward(acting.faces(projector.film), projector.film.year - year)
    year = projector.film.year
    if @ending is none and not projector.film.is_ice_age() {
      @ending = Ending(scenery, projector.film)
    }

    ready(pen)
    if @ending is some(summer) {
      scene.draw_ending(pen, scenery, summer, projector.film, faces, now / 1000.0)
      if tour.chosen is some(entry) { summer.atlas.draw_highlight(pen, entry.number) }
      lettering.draw_labels(pen, @labels)
    } else {
      draw_courtship(pen, scenery, faces)
    }

    now = await next_change(year)
  }
}

// While the projector is stopped there's nothing new to paint. Returns the time of the next frame.
fn next_change(painted_year: Int) -> F64 {
  if projector.motor != :running { await until projector.film.year != painted_year }
  await Window.next_frame()
}

fn draw_courtship(pen: Pen, scenery: Scenery, faces: Faces) {
  scene.draw_winter(pen, scenery, projector.film, faces)
  front = projector.film.front()
  if projector.is_leading
      and not projector.film.is_sulking()
      and leading.lead(front) is some(lead) {
    props.draw_thread(pen, projector.film.thread(lead))
  }
}

fn follow_pointer(event: PointerEvent) {
  if projector.film.is_over() {
    if @ending is some(summer) { tour.point_at(leading.place_of(event), summer.atlas) }
  } else {
    leading.follow(event)
  }
}

pub view Screen() {
  <canvas
    id="screen"
    width={raster.columns}
    height={raster.rows}
    role="img"
    aria-label={
      if projector.film.is_over() {
        "A summer valley, with the landforms that are listed below"
      } else {
        "Two glaciers, on either side of a valley"
      }
    }
    on.mount={await project(element)}
    on.pointerdown={
      tour.let_go()
      follow_pointer(event)
    }
    on.pointermove={follow_pointer(event)}
    on.pointerleave={leading.let_go()}
    on.pointercancel={leading.let_go()}
  ></canvas>
}
