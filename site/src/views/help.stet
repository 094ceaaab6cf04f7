import widgets/dialog
import widgets/shortcuts
import ../keys

pub view Help(on.close) {
  <dialog.Dialog aria-label="How it works" class="help" on.close={on.close()}>
    <header>
      <h2>"How it works"</h2>
      <button class="small" on.click={on.close()}>"Close"</button>
    </header>
    <div class="halves">
      <div>
        <h3>"Writing"</h3>
        <p>
          "Each beat has four steps, counted “1 e & a”. Click a step to write a "
          <b>"bass"</b>
          " thump or an edge "
          <b>"slap"</b>
          ", and again to rub it out. The mark above a stroke makes it an "
          <b>"accent"</b>
          ", which is played harder."
        </p>
        <h3>"Listening"</h3>
        <p>
          "The tenant hears your pattern as short "
          <b>"figures"</b>
          ", which are lettered under it. Follow a ribbon to see where an answer came from. A square tenant likes to come in on the beat, and a "
          <b>"syncopated"</b>
          " one between the beats."
        </p>
        <h3>"Practicing"</h3>
        <p>
          "Press "
          <b>"Practice"</b>
          ", choose a part, a stretch and a speed, and start. After a bar's count-in, the stretch goes round and round while you play along on the drum, or on F and J. In the tenant's part, bass stands for low and slap for high. Turn off “You” or “Tenant” to carry that part by yourself. Your duet isn't changed."
        </p>
        <p>
          "The first tap near a stroke is marked right if it's within 50 ms, and otherwise early or late, unless it's the wrong sound. A stroke with no tap is missed, and any other tap is extra. A round is "
          <b>"clean"</b>
          " if it's all right, with nothing extra. With "
          <b>"Work up"</b>
          " on, two clean rounds in a row add 4 bpm, up to the duet's tempo. When you stop, the tenant leaves you a note on what to practice next."
        </p>
      </div>
      <div>
        <h3>"The terms of the lease"</h3>
        <ol>
          <li>"No knocking on your accents."</li>
          <li>"Every answer is one of your figures: quoted, shifted or shortened."</li>
          <li>"No more knocks than the dial allows."</li>
          <li>"Pinned replies stay put."</li>
        </ol>
        <h3>"Repeating"</h3>
        <p>
          <b>"Repeat bar 1"</b>
          " copies your bar 1 into bar 2, and the tenant says its replies from bar 1 again there, with nothing new. A reply that runs over the bar line goes, and with nothing left to repeat, the tenant answers afresh. The terms of the lease come first, so a pin or a low talkativeness can keep a copy out, and a reply goes if you no longer play what it borrowed. One Undo takes it all back."
        </p>
        <h3>"Keys"</h3>
        <shortcuts.Sheet commands={keys.commands}/>
      </div>
    </div>
  </dialog.Dialog>
}
