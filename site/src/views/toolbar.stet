import icons { Icon }
import ../music/hits { Drummer }
import ../music/tempo { fastest, slowest }
import ../session
import ../transport

pub view Toolbar() {
  <div class="toolbar">
    <div class="group">
      <button class="primary play" on.click={transport.toggle_playing()}>
        <Icon name={if transport.is_looping { icons.square } else { icons.play }}/>
        if transport.is_looping { "Stop" } else { "Play" }
      </button>
    </div>
    <label class="tempo">
      <input
        type="range"
        aria-label="Tempo"
        min={slowest}
        max={fastest}
        value={session.tempo}
        on.input={session.set_tempo(value)}
      />
      <span>"{session.tempo} bpm"</span>
    </label>
    <div class="group hearing" role="group" aria-label="What you hear">
      <PartToggle drummer={:player} title="You"/>
      <PartToggle drummer={:tenant} title="Tenant"/>
      <SoundToggle title="Click" is_on={transport.has_click} on.toggle={transport.toggle_click()}/>
    </div>
  </div>
}

view PartToggle(drummer: Drummer, title: Str) {
  <SoundToggle
    title={title}
    is_on={not transport.muted.has(drummer)}
    on.toggle={transport.toggle_muted(drummer)}
  />
}

view SoundToggle(title: Str, is_on: Bool, on.toggle) {
  <button class="ghost small" aria-label="Hear {title}" aria-pressed={is_on} on.click={on.toggle()}>
    <Icon name={if is_on { icons.volume_2 } else { icons.volume_x }}/>
    {title}
  </button>
}
