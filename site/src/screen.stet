// The canvas, and the loop that paints it.
import browser
import ./picture/mountains { Mountains }
import ./picture/pen { pen_of, ready, sheet_of }
import ./picture/raster
import ./picture/scene
import ./picture/winter
import ./rules/courtship { Courtship }

fn project(canvas: HTMLCanvasElement) {
  pen = pen_of(canvas)
  backcloth = sheet_of(winter.pixels(Mountains()))
  ready(pen)
  scene.draw_winter(pen, backcloth, Courtship(1))
}

pub view Screen() {
  <canvas
    width={raster.columns}
    height={raster.rows}
    role="img"
    aria-label="A valley between two peaks"
    on.mount={project(element)}
  ></canvas>
}
