import widgets/dialog
import widgets/shortcuts
import ../commands

pub view Help(on.close) {
  <dialog.Dialog class="help" aria-label="How to put on a show" on.close={on.close()}>
    <div class="pages">
      <div class="stack">
        <h2 tabindex="-1" autofocus>"How to put on a show"</h2>
        <p>
          <strong>"Swing a puppet. "</strong>
          "Drag its shadow to move the body, or the ring to lead its hand. "
          "Stir in circles to set its legs whirling. On a touch screen, each finger can hold a rod."
        </p>
        <p>
          <strong>"Make a giant. "</strong>
          "Carry a puppet toward the lamps, and its shadows grow huge and soft. "
          "There’s one for each lamp that’s lit."
        </p>
        <p>
          <strong>"Pick a quarrel. "</strong>
          "Record one puppet for up to 30 seconds, and then bump its shadow with another’s. "
          "Limbs will fly, but the recorded rods never stray."
        </p>
      </div>
      <shortcuts.Sheet commands={commands.commands}/>
    </div>
    <footer><button class="primary" on.click={on.close()}>"On with the show"</button></footer>
  </dialog.Dialog>
}
