import ./bars { Bar }
import ./brackets { Brackets }
import ./player_part { PlayerPart }
import ./tenant_part { TenantPart }

pub view Score() {
  <section class="score" aria-label="Score">
    for bar in Bar.all {
      <div class="bar {bar.name}" role="group" aria-label="Bar {bar.number}">
        <PlayerPart bar={bar}/>
        <Brackets bar={bar}/>
        <TenantPart bar={bar}/>
      </div>
    }
  </section>
}
