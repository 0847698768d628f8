// The checker's handbook.
import widgets/dialog
import widgets/shortcuts

pub type Shortcut = pause_or_resume | pass_brush | start_over | open_handbook

pub live commands = [
  shortcuts.Command { id: Shortcut.pause_or_resume, label: "Pause, or carry on", keys: "p" },
  shortcuts.Command { id: Shortcut.pass_brush, label: "Pass the brush, or take it", keys: "b" },
  shortcuts.Command { id: Shortcut.start_over, label: "Start the mission over", keys: "r" },
  shortcuts.Command { id: Shortcut.open_handbook, label: "Open this handbook", keys: "?" },
]

pub view Handbook(on.close) {
  <dialog.Dialog class="handbook light" aria-label="The checker's handbook" on.close={on.close()}>
    <h2 tabindex="-1" autofocus>"The checker's handbook"</h2>
    <p>
      "Hold the mouse button or a finger to press the brush down, and beads in its circle shy away. "
      "The arrow keys and Space work too."
    </p>
    <ul>
      <li><b>"Head off a straggler."</b> " It drops inside, where a lap is quicker."</li>
      <li><b>"Chase a leader."</b> " It climbs, slows and waits."</li>
      <li>
        <b>"The dashed line"</b>
        " is where the nearest beads are going, and the little target is a good place to press."
      </li>
      <li>
        <b>"A heavy double ring"</b>
        " is the flock. A thin green one means that a stray will join it, so lift the brush. A red one means that it's on course to be lost."
      </li>
      <li>
        <b>"A countdown"</b>
        " of five seconds or less has a solid ring. It comes true, at most two seconds late, unless the brush, a slip or another stray disturbs either group. A longer one is only an estimate, so it has a dashed ring and says “about”."
      </li>
      <li><b>"A hollow bead"</b> " has wet ink, and can't stick for a few seconds."</li>
      <li>
        <b>"A lost bead,"</b>
        " off the page or in the planet, starts again once its owner has sharpened her pencil."
      </li>
      <li>
        <b>"Help me"</b>
        " passes the brush to the supervisor, in flight or in a pause, and you can take it back whenever you like. Once she has pressed it down, that flight earns no best time, star or winning painting."
      </li>
      <li>
        <b>"The calendar"</b>
        " has a launch for every day, which is the same for everyone. To challenge a friend, send her the page's address while it's on show."
      </li>
      <li>
        <b>"Your winning painting"</b>
        " stays on offer on the chalkboard until you win again, or the page is reloaded or closed. Keep it before then."
      </li>
    </ul>
    <shortcuts.Sheet commands={@commands}/>
    <button class="primary" type="button" on.click={on.close()}>"Close"</button>
  </dialog.Dialog>
}
