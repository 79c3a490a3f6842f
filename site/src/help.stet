import widgets/dialog
import widgets/shortcuts
import ./keys

pub view Help(on.close) {
  <dialog.Dialog class="paper light help" aria-label="How to play" on.close={on.close()}>
    <h2 tabindex="-1" autofocus>"How to befriend a crow"</h2>
    <p>
      "You have thirty peanuts to get a crow onto the railing. Point and click to toss one, or drag "
      "a finger and lift it. It lands in the ring, and rolls on to about the cross."
    </p>
    <ul>
      <li>
        <strong>"Hunger against fear. "</strong>
        "Crows fear open ground, the scarecrow and you. In the golden grass, one would stay and eat. "
        "Out to the dotted line, one would only snatch the peanut and hide it."
      </li>
      <li>
        <strong>"Meals teach. "</strong>
        "A safe meal makes that spot less frightening to every crow that’s watching. A snatch "
        "teaches about half as much."
      </li>
      <li>
        <strong>"Mind the ring. "</strong>
        "A landing that close startles a crow, and worries those who see it. Any other builds a little trust."
      </li>
      <li>
        <strong>"Out of sight, out of mind. "</strong>
        "A crow learns nothing from behind the washing or the hedge, or with its head down to bury a peanut."
      </li>
    </ul>
    <shortcuts.Sheet commands={keys.commands} class="wide-only"/>
    <footer><button class="primary" on.click={on.close()}>"Back to the porch"</button></footer>
  </dialog.Dialog>
}
