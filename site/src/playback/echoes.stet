// The hits that have just been heard, which the drum shows for a moment.
import ../music/hits { Drummer, Hit }

const fresh_time = 70ms
const fading_time = 750ms

pub data Echo { key id: Int, hit: Hit, is_fresh: Bool = true }

pub var recent: List<Echo> = []
var shown_count = 0

pub fn is_hitting(drummer: Drummer) -> Bool {
  @recent.any(echo => echo.is_fresh and echo.hit.drummer == drummer)
}

pub action show(hit: Hit) {
  overlap if running

  @shown_count += 1
  id = @shown_count
  @recent.push(Echo { id, hit })
  await sleep(fresh_time)
  for edit echo in @recent {
    if echo.id == id { echo.is_fresh = false }
  }

  await sleep(fading_time)
  @recent.retain(echo => echo.id != id)
}
