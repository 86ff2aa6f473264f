import widgets/dialog
import widgets/shortcuts
import ../commands

pub view Help(on.close) {
  <dialog.Dialog class="help" aria-label="How to put on a show" on.close={on.close()}>
    <div class="pages">
      <div class="stack">
        <h2 tabindex="-1" autofocus>"How to put on a show"</h2>
        <p>
          <strong>"Swing a puppet. "</strong>
          "Drag its shadow to move the body, or the ring to lead its hand. "
          "Stir in circles to set its legs whirling. On a touch screen, each finger can hold a rod."
        </p>
        <p>
          <strong>"Make a giant. "</strong>
          "Carry a puppet toward the lamps, and its shadows grow huge and soft. "
          "There’s one for each lamp that’s lit."
        </p>
        <p>
          <strong>"Pick a quarrel. "</strong>
          "Record one puppet for up to 30 seconds, and then bump its shadow with another’s. "
          "Limbs will fly, but the recorded rods never stray."
        </p>
        <p>
          <strong>"Keep a scene. "</strong>
          "Keep scene adds the stage to the playbill, which holds twelve. "
          "There you can title a scene, move it by its arrows or its handle, or remove it. "
          "To rework one, put it on stage, and then replace it by the stage. "
          "A slip can be undone for ten seconds, and F8 takes the keys to Undo. "
          "After two slips with the same thing, undo the later one first."
        </p>
        <p>
          <strong>"Give it time. "</strong>
          "Enter from 1 to 120 in a scene’s Seconds, to read a page aloud or act a part by hand. "
          "Its recordings play once, to their ends, and then hold still. "
          "Left blank, it lasts as long as they do, or five seconds if it has none."
        </p>
        <p>
          <strong>"Play the show. "</strong>
          "Play show runs each scene once, after a title to read aloud, and Play from here starts partway. "
          "You can join in with any unrecorded puppet, and none of that is kept. "
          "Pause halts the show, and Stop brings back your stage."
        </p>
        <p>
          <strong>"With the lights down, "</strong>
          "press the puppet’s name to change puppets, and slide it toward the lamps."
        </p>
      </div>
      <shortcuts.Sheet commands={commands.commands}/>
    </div>
    <footer><button class="primary" on.click={on.close()}>"On with the show"</button></footer>
  </dialog.Dialog>
}
