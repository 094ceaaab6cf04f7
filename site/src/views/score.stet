import ../playback/playhead
import ../practice
import ./bars { Bar }
import ./brackets { Brackets }
import ./player_part { PlayerPart }
import ./tenant_part { TenantPart }
import ./verdicts { MarkLane }

pub view Score() {
  <section class="score" aria-label="Score">
    for bar in Bar.all {
      <div class="bar {bar.name}" role="group" aria-label="Bar {bar.number}">
        <PlayerPart bar={bar}/>
        if practice.is_open and practice.part == :player { <MarkLane bar={bar}/> }
        <Brackets bar={bar}/>
        <TenantPart bar={bar}/>
        if practice.is_open and practice.part == :tenant { <MarkLane bar={bar}/> }
        if practice.is_open { <StretchFrame bar={bar}/> }
        <Playhead bar={bar}/>
      </div>
    }
  </section>
}

// Frames the stretch that's chosen for practice, and shades the steps on each side of it.
view StretchFrame(bar: Bar) {
  live start = practice.stretch.start()
  live end = practice.stretch.end()

  <div class="overlay">
    <div class="lane">
      if bar.start < @start {
        <div class="shade" style.grid-column="1 / {bar.line_at(@start)}"></div>
      }
      if bar.meets(@start, @end) {
        <div
          class="stretch-frame"
          class.opens={bar.start <= @start}
          class.closes={@end <= bar.end()}
          style.grid-column="{bar.line_at(@start)} / {bar.line_at(@end)}"
        ></div>
      }
      if @end < bar.end() {
        <div class="shade" style.grid-column="{bar.line_at(@end)} / -1"></div>
      }
    </div>
  </div>
}

view Playhead(bar: Bar) {
  <div class="overlay">
    <div class="lane">
      if playhead.step is some(step) and bar.meets(step, step + 1) {
        <div class="playhead" style.grid-column="{bar.line_at(step)}"></div>
      }
    </div>
  </div>
}
