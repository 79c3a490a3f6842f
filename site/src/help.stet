import widgets/dialog
import widgets/shortcuts
import ./keys

pub view Help(on.close) {
  <dialog.Dialog class="paper light help" aria-label="How to play" on.close={on.close()}>
    <h2 tabindex="-1" autofocus>"How to befriend a crow"</h2>
    <p>
      "Each evening from Monday to Friday, you have thirty peanuts to get the crows onto the railing. "
      "A crow’s first visit of an evening leaves a present, so a perfect week has 25. Point and click "
      "to toss, or drag a finger and lift it. A peanut lands in the ring, and rolls on to about the cross."
    </p>
    <ul>
      <li>
        <strong>"Hunger against fear. "</strong>
        "Crows fear open ground, the scarecrow and you. In the golden grass, one would stay and eat. "
        "Out to the dotted line, one would only snatch the peanut and hide it."
      </li>
      <li>
        <strong>"Meals teach. "</strong>
        "A safe meal makes that spot less frightening to every crow that’s watching. A snatch "
        "teaches about half as much."
      </li>
      <li>
        <strong>"Mind the ring. "</strong>
        "A landing that close startles a crow, and worries those who see it. Any other builds a little trust."
      </li>
      <li>
        <strong>"Out of sight, out of mind. "</strong>
        "A crow learns nothing from behind the washing or the hedge, or with its head down to bury a peanut. "
        "If you wait, the crows will peek round both, where they dare."
      </li>
      <li>
        <strong>"The days shorten. "</strong>
        "Monday has no limit. Tuesday has 3:30 of daylight, and each day after has half a minute less, "
        "as the scarecrow creeps closer. From sunset you can’t toss, and no crow sets off. The clock "
        "stops while you read this."
      </li>
      <li>
        <strong>"Done for tonight? "</strong>
        "“Call it a night”, under the yard, ends the evening early. You keep its presents, but unused "
        "peanuts and daylight don’t carry over."
      </li>
      <li>
        <strong>"Trust fades, and grudges don’t. "</strong>
        "Each night leaves a quarter of the trust that you’ve built, but a fright counts in full all "
        "week. Each peanut that a crow hides makes it 10 points less hungry the next evening."
      </li>
    </ul>
    <shortcuts.Sheet commands={keys.commands} class="wide-only"/>
    <footer><button class="primary" on.click={on.close()}>"Back to the porch"</button></footer>
  </dialog.Dialog>
}
