// The top of the page: its title, the tenant's note, the drum and the dials.
import ../music/remarks { remark_on }
import ../session
import ./dials { Dials }
import ./drum { Drum }

pub view Stage() {
  <div class="stage">
    <header>
      <h1>"Someone Inside " <span>"the Box Drum"</span></h1>
      <p>
        "Write two bars on the wood below, and press Play. The tenant knocks back in your gaps, with figures borrowed from you."
      </p>
      <figure class="slip">
        <blockquote>{remark_on(session.current, session.labels)}</blockquote>
        <figcaption>"— the tenant"</figcaption>
      </figure>
    </header>
    <Drum/>
    <Dials/>
  </div>
}
