// What "You", "Tenant" and "Click" let through, in the loop and in practice.
import ../music/hits { Drummer, Hit, strokes_of }
import ../session

pub var muted = Set<Drummer>()
pub var has_click = false

pub fn toggle_muted(drummer: Drummer) {
  if @muted.has(drummer) { @muted.swap_remove(drummer) } else { @muted.add(drummer) }
}

pub fn toggle_click() { @has_click = not @has_click }

// This is read afresh for each step, so an edit is heard at once.
pub fn audible_hits() -> List<Hit> {
  (strokes_of(session.current.pattern) + session.knocks).filter(hit => not @muted.has(hit.drummer))
}
