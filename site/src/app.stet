import widgets/toasts
import widgets/tooltips
import ./keys
import ./sound/speaker { Speaker, WebAudio }
import ./views/replies { Replies }
import ./views/score { Score }
import ./views/stage { Stage }
import ./views/toolbar { Toolbar }

with Speaker = WebAudio {}

view Page() {
  <main class="dark" on.keydown={keys.press(event)}>
    <Stage/>
    <Toolbar/>
    <Score/>
    <Replies/>
    <toasts.ToastList/>
    <tooltips.Tooltips/>
  </main>
}
