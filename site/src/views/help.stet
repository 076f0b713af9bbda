// The rules and the controls.
import widgets/dialog
import widgets/shortcuts
import ../keys

pub view Help(on.close) {
  <dialog.Dialog class="help" aria-label="How to play" on.close={on.close()}>
    <h2>"How to play"</h2>
    <p>"A model mountain has come apart. Rebuild it so that every postcard is true."</p>
    <div class="columns">
      <section class="wide">
        <h3>"The rules"</h3>
        <ul>
          <li>
            "Use every layer. Each has to rest wholly on the one beneath, clear of its buildings."
          </li>
          <li>"Two layers may sit side by side, which makes twin peaks."</li>
          <li>"Sight lines run from tip to tip, and only rock blocks them."</li>
          <li>
            "The summit cloud hangs over the highest layer, or the smallest if there's a tie."
          </li>
          <li>"Any stack that makes the postcards true wins."</li>
        </ul>
        <h3>"With a mouse or a finger"</h3>
        <ul>
          <li>
            "Drag a layer to move it, and its blue knob to swivel it. What's on top rides along."
          </li>
          <li>"Pin a layer that you're sure of, and it stays put."</li>
          <li>"Drag the valley, the sky or a pinned layer to spin the table."</li>
          <li>"Press a building or a postcard's stamp to see its skyline."</li>
          <li>"Point at a postcard, or tab to its stamp, to see just its lines."</li>
        </ul>
      </section>
      <section>
        <h3>"With keys"</h3>
        <shortcuts.Sheet commands={keys.commands}/>
      </section>
    </div>
    <footer><button class="primary" on.click={on.close()}>"Got it"</button></footer>
  </dialog.Dialog>
}
