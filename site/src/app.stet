import ./screen { Screen }

view Page() {
  <main class="theater dark">
    <div class="stage"><Screen/></div>
  </main>
}
