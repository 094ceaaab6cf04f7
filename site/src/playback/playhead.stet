// Which step is being heard. A step is sent ahead of its time, so it's shown later.
import ../music/hits { Hit }
import ../music/pattern { Step }
import ../sound/speaker { page_time }
import ./echoes

pub var step: Step? = none

pub action show(next: Step, hits: List<Hit>, heard_at: Duration) {
  overlap if running

  await sleep(heard_at - page_time())
  @step = next
  for hit in hits { echoes.show(hit) }
}

// The steps that are waiting to be shown go too.
pub fn clear() {
  show.stop()
  @step = none
}
