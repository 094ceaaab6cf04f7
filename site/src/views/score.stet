import ../transport
import ./bars { Bar }
import ./brackets { Brackets }
import ./player_part { PlayerPart }
import ./tenant_part { TenantPart }

pub view Score() {
  <section class="score" aria-label="Score">
    for bar in Bar.all {
      <div class="bar {bar.name}" role="group" aria-label="Bar {bar.number}">
        <PlayerPart bar={bar}/>
        <Brackets bar={bar}/>
        <TenantPart bar={bar}/>
        <Playhead bar={bar}/>
      </div>
    }
  </section>
}

view Playhead(bar: Bar) {
  <div class="overlay">
    <div class="lane">
      if transport.playhead is some(step) and bar.meets(step, step + 1) {
        <div class="playhead" style.grid-column="{bar.line_at(step)}"></div>
      }
    </div>
  </div>
}
