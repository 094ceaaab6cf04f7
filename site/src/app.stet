import ./views/score { Score }

view Page() {
  <main class="dark">
    <h1>"Someone Inside the Box Drum"</h1>
    <Score/>
  </main>
}
