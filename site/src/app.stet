import widgets/toasts
import widgets/tooltips
import ./keys
import ./practice
import ./sound/speaker { Speaker, WebAudio }
import ./views/practice_panel { PracticePanel }
import ./views/replies { Replies }
import ./views/score { Score }
import ./views/stage { Stage }
import ./views/toolbar { Toolbar }

with Speaker = WebAudio {}

// practice_layout.css rearranges the page by the classes on `main`.
view Page() {
  <main
    class="dark part-{practice.part.name}"
    class.practicing={practice.is_running}
    on.keydown={keys.press(event)}
  >
    <Stage/>
    <Toolbar/>
    if practice.is_open { <PracticePanel/> }
    <Score/>
    <Replies/>
    <toasts.ToastList/>
    <tooltips.Tooltips/>
  </main>
}
