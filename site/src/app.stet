import ./controls { Controls }
import ./projector
import ./screen { Screen }
import ./titles { Opening, Remarks }

view Page() {
  <main class="theater dark">
    <div class="stage">
      <Screen/>
      if projector.motor == :waiting {
        <Opening/>
      } else {
        <h1 class="sr-only">"A Very Slow Courtship"</h1>
      }
      <Remarks/>
    </div>
    <Controls/>
  </main>
}
