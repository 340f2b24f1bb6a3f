// How to play.
import widgets/dialog
import widgets/shortcuts { KeyCaps }
import ./game
import ./keeping
import ./keys { anchor_key }

pub view Help(on.close) {
  live number = game.current.number

  <dialog.Dialog class="help" aria-label="How to play" on.close={on.close()}>
    <h2 tabindex="-1" autofocus>"How to catch the palolo"</h2>
    <p>
      "Palolo are sea worms that swarm up out of South Pacific reefs when the moon and the season "
      "are right. These reefs are invented. Each keeps to one rule, and its worms rise once a year."
    </p>
    <ol>
      <li>
        <strong>"Scrub."</strong> " Each tile is a night. Point at one to see it in the lagoon."
      </li>
      <li>
        <strong>"Refold."</strong>
        " Drag the brass edge. When a row is as long as the moon's month, the risings line up."
      </li>
      <li>
        <strong>"Predict."</strong>
        " Just one blank tile is both under the plumb line and between the earliest and latest "
        "dates of the past risings."
      </li>
      <li>
        <strong>"Park."</strong> " Launch the canoes, and get to that tile before your rival does."
      </li>
    </ol>
    <p>
      "The nearer canoe fills 5 buckets on the very night, 4 if it's a night off, 3 within three "
      "nights, 2 within a week, and otherwise 1. If they're equally near, both fill up. Whoever "
      "has more after four reefs wins."
    </p>
    <h3>"The keys"</h3>
    <p>
      "On the wall, the arrows scrub, and on its edge they refold. In a race, the arrows or "
      <Letters/> " paddle your canoe. Between friends, Mango paddles with " <Letters/>
      " and drops anchor with " <KeyCaps keys={anchor_key(:mango)}/>
      ", and Taro paddles with the arrows and drops anchor with "
      <KeyCaps keys={anchor_key(:taro)}/> "."
    </p>
    <h3>"The open sea"</h3>
    <p>
      "This voyage is harder. Nothing says when the risings line up, and the sign gives no dates. "
      "Once a voyage, before a launch, you can lower the plumb line. That folds the wall to the "
      "month, gives the dates, and tells glows from risings. Friends share the one line."
    </p>
    <ul>
      <li>
        <strong>"Storms"</strong> " are grey, and one hides a rising. The other three are enough."
      </li>
      <li>
        <strong>"Jellyfish"</strong>
        " glow once a year, and line up at a wrong width. A glow looks "
        "like a rising until you show it in the lagoon."
      </li>
      <li><strong>"Haze"</strong> " hides the moon on the tiles, but not in the lagoon."</li>
      <li>
        <strong>"Rufus"</strong> " reads the wall too. At first he copies the last date that was "
        "seen, and after 15 seconds he goes halfway between the earliest and the latest. After 40, "
        "or if you lower the line, he finds the very night."
      </li>
    </ul>
    <p>
      "To give someone else these same reefs, send them the link to "
      if game.sea == :open {
        <a href={keeping.link} target="_blank">"voyage {@number} on the open sea"</a>
      } else {
        <a href={keeping.link} target="_blank">"voyage {@number}"</a>
      }
      "."
    </p>
    <footer><button class="primary" on.click={on.close()}>"To the reef"</button></footer>
  </dialog.Dialog>
}

view Letters() {
  <span class="letters">"W A S D"</span>
}
