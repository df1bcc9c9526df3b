// The canvas, and the loop that paints it.
import browser
import ./leading
import ./picture/acting
import ./picture/strokes { pen_of, ready }
import ./picture/props
import ./picture/raster
import ./picture/scene { Scenery }
import ./projector

fn project(canvas: HTMLCanvasElement) {
  pen = pen_of(canvas)
  scenery = Scenery(Window.matches_media("(prefers-reduced-motion: reduce)"))
  var faces = acting.faces(projector.film), year = 0
  loop {
    faces = faces.eased_toward(acting.faces(projector.film), (projector.film.year - year).abs())
    year = projector.film.year
    ready(pen)
    scene.draw_winter(pen, scenery, projector.film, faces)
    front = projector.film.front()
    if projector.is_leading and leading.lead(front) is some(lead) {
      props.draw_thread(pen, front, lead)
    }

    _ = await Window.next_frame()
  }
}

pub view Screen() {
  <canvas
    width={raster.columns}
    height={raster.rows}
    role="img"
    aria-label="A valley between two peaks"
    on.mount={await project(element)}
    on.pointerdown={leading.follow(event)}
    on.pointermove={leading.follow(event)}
    on.pointerleave={leading.let_go()}
    on.pointercancel={leading.let_go()}
  ></canvas>
}
