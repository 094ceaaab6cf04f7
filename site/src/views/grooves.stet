// The menu of patterns to start from, and of the player's earlier duets.
import icons { Icon }
import widgets/menus
import ../keeping
import ../music/grooves { Groove }
import ../music/hits { strokes_of }
import ../music/pattern { Pattern, place_of }
import ../music/piece { Piece }
import ../session
import ./miniature { Miniature }

pub view Grooves() {
  <menus.Menu>
    view label() { "Grooves" <Icon name={icons.chevron_down}/> }
    for groove in Groove.all {
      <menus.MenuItem on.click={session.set_pattern(groove.pattern())}>
        {groove.title}
      </menus.MenuItem>
    }
    if not keeping.earlier.is_empty() { <hr/> }
    for i, piece in keeping.earlier key i { <EarlierDuet number={i + 1} piece={piece}/> }
  </menus.Menu>
}

view EarlierDuet(number: Int, piece: Piece) {
  <div class="earlier">
    <menus.MenuItem
      aria-description={in_words(piece.duet.pattern)}
      on.click={keeping.go_to_link(piece)}
    >
      <span class="entry">
        "Earlier duet {number}, at {piece.tempo} bpm"
        <Miniature pattern={piece.duet.pattern}/>
      </span>
    </menus.MenuItem>
  </div>
}

// What a screen reader has in place of the miniature.
fn in_words(pattern: Pattern) -> Text {
  if pattern.is_silent() { return "no strokes" }
  strokes_of(pattern)
    .map(stroke => {
      accent = if stroke.is_accented { "accented " } else { "" }
      "{accent}{stroke.sound.name} on {place_of(stroke.step)}"
    })
    .join("; ")
}
