// The menu of patterns to start from, and of the player's earlier duets.
import icons { Icon }
import widgets/dialog
import widgets/menus
import ../music/grooves { Groove }
import ../music/hits { strokes_of }
import ../music/pattern { Pattern, place_of }
import ../saving/keeping { SavedPiece }
import ../session
import ./miniature { Miniature }

pub view Grooves() {
  // Another tab may renumber the list before the answer comes, so this holds the entry itself.
  var asking_about: SavedPiece? = none

  <menus.Menu>
    view label() { "Grooves" <Icon name={icons.chevron_down}/> }
    for groove in Groove.all {
      <menus.MenuItem on.click={session.set_pattern(groove.pattern())}>
        {groove.title}
      </menus.MenuItem>
    }
    if not keeping.earlier.is_empty() { <hr/> }
    for i, entry in keeping.earlier {
      <EarlierDuet number={i + 1} entry={entry} on.delete={@asking_about = entry}/>
    }
  </menus.Menu>
  if @asking_about is some(entry) {
    <AskToDelete entry={entry} on.close={@asking_about = none}/>
  }
}

view EarlierDuet(number: Int, entry: SavedPiece, on.delete) {
  piece = entry.piece

  <div class="earlier">
    <menus.MenuItem
      aria-description={in_words(piece.duet.pattern)}
      on.click={session.open_earlier(entry)}
    >
      <span class="entry">
        "Earlier duet {number}, at {piece.tempo} bpm"
        <Miniature pattern={piece.duet.pattern}/>
      </span>
    </menus.MenuItem>
    <menus.MenuItem class="delete" aria-label="Delete earlier duet {number}" on.click={on.delete()}>
      <Icon name={icons.trash_2}/>
    </menus.MenuItem>
  </div>
}

view AskToDelete(entry: SavedPiece, on.close) {
  <dialog.AlertDialog class="confirm" aria-labelledby="delete-question" on.close={on.close()}>
    <h2 id="delete-question">"Delete this earlier duet, at {entry.piece.tempo} bpm?"</h2>
    <Miniature pattern={entry.piece.duet.pattern}/>
    <p>"This can't be undone. The duet on screen stays as it is."</p>
    <div class="confirm-buttons">
      <button on.click={on.close()}>"Cancel"</button>
      <button
        class="danger"
        on.click={
          keeping.delete(entry)
          on.close()
        }
      >
        "Delete"
      </button>
    </div>
  </dialog.AlertDialog>
}

// What a screen reader has in place of the miniature.
fn in_words(pattern: Pattern) -> Text {
  if pattern.is_silent() { return "no strokes" }
  strokes_of(pattern)
    .map(stroke => {
      accent = if stroke.is_accented { "accented " } else { "" }
      "{accent}{stroke.sound.name} on {place_of(stroke.step)}"
    })
    .join("; ")
}
