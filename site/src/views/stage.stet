// The top of the page: its title, the drum and the dials.
import ./dials { Dials }
import ./drum { Drum }

pub view Stage() {
  <div class="stage">
    <header>
      <h1>"Someone Inside " <span>"the Box Drum"</span></h1>
      <p>
        "Write two bars on the wood below, and press Play. The tenant knocks back in your gaps, with figures borrowed from you."
      </p>
    </header>
    <Drum/>
    <Dials/>
  </div>
}
