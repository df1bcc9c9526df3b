import ./controls { Controls }
import ./leading
import ./projector
import ./screen { Screen }
import ./titles { Opening, Remarks }
import ./tour { Gazetteer }

view Page() {
  <main
    class="theater dark"
    on.keydown={leading.press(event, projector.is_leading)}
    on.keydown.escape={tour.let_go()}
    on.keyup={leading.release(event)}
  >
    <div id="stage" class="stage">
      <Screen/>
      if projector.motor == :waiting {
        <Opening/>
      } else {
        <h1 class="sr-only">"A Very Slow Courtship"</h1>
      }
      <Remarks/>
    </div>
    <Controls/>
    if projector.film.is_over() and screen.ending is some(ending) {
      <Gazetteer entries={ending.atlas.entries}/>
    }
  </main>
}
