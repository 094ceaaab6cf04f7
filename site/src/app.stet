import widgets/toasts
import ./sound/speaker { Speaker, WebAudio }
import ./views/dials { Dials }
import ./views/score { Score }
import ./views/toolbar { Toolbar }

with Speaker = WebAudio {}

view Page() {
  <main class="dark">
    <h1>"Someone Inside the Box Drum"</h1>
    <Dials/>
    <Toolbar/>
    <Score/>
    <toasts.ToastList/>
  </main>
}
