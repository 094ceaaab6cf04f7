// The box drum, which can be struck, and which shows each hit as it's heard.
import ../music/hits { Drummer, Hit }
import ../music/pattern { Sound }
import ../playback/by_hand
import ../playback/echoes { is_hitting }
import ../playback/recording
import ../practice
import ./cabinet { Cabinet }
import ./sound_hole { SoundHole }

pub view Drum() {
  <div class="drum">
    <svg
      viewBox="0 0 400 310"
      role="img"
      aria-label="A wooden box drum, with two eyes in its sound hole"
    >
      <ellipse class="rug" cx="215" cy="284" rx="180" ry="23"/>
      <ellipse class="rug-stitch" cx="215" cy="284" rx="166" ry="18"/>
      <g class="box" class.jolted={is_hitting(:tenant)} class.struck={is_hitting(:player)}>
        <Cabinet/>
        <SoundHole is_knocking={is_hitting(:tenant)}/>
      </g>
      for echo in echoes.recent {
        <Splash hit={echo.hit} row={echo.id % 4}/>
      }
    </svg>
    <Pad sound={:slap} title="Slap the edge" letter="J"/>
    <Pad sound={:bass} title="Thump the bass" letter="F"/>
  </div>
}

// A drum sounds as the hand lands. A click with no count comes from a key or a screen reader.
view Pad(sound: Sound, title: Str, letter: Str) {
  <button
    class="plain pad {sound.name}"
    class.heeded={recording.is_on or practice.is_running}
    on.pointerdown={if event.button == 0 { by_hand.strike(sound, event.time_stamp) }}
    on.click={if event.click_count == 0 { by_hand.strike(sound, event.time_stamp) }}
  >
    {title}
    <kbd aria-hidden="true">{letter}</kbd>
  </button>
}

// A ring on the wood and a word in the air. Words take the rows in turn, so they don't collide.
view Splash(hit: Hit, row: Int) {
  <g class="splash {hit.drummer.name}" class.accented={hit.is_accented}>
    <circle class="ring" cx="185" cy={ring_height(hit.drummer, hit.sound)} r="44"/>
    <text class="word" x={if hit.drummer == :player { 88 } else { 330 }} y={104 + 38 * row}>
      {hit.word()}
    </text>
  </g>
}

table ring_height(drummer: Drummer, sound: Sound) -> Int {
  :tenant | _     => 214
  :player | :slap => 62
  :player | _     => 125
}
