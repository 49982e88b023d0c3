// How to play, and the list of keys.
import widgets/dialog
import widgets/shortcuts
import ../rules/forecast { horizon_seconds }
import ./keys

pub view Help(on.close) {
  <dialog.Dialog class="help" aria-label="How to play" on.close={on.close()}>
    <header>
      <h2>"How to play"</h2>
      <button on.click={on.close()}>"Close"</button>
    </header>
    <div class="columns">
      <ul>
        <li>
          <b>"Aim. "</b>
          "Choose a tool, and drag on the picture or use the sliders. Time stands still until you throw or drift."
        </li>
        <li>
          <b>"Look ahead. "</b>
          "The solid line is her next {horizon_seconds} seconds, and its arrowheads show which way she'll face. The dotted line is the tool's."
        </li>
        <li>
          <b>"Choose the moment. "</b>
          "On the timeline, the Time slider goes to any moment, played yet or not, and comma and period move it by a tenth of a second, stopping at any throw on the way. Previous throw and Next throw go to its marks."
        </li>
        <li>
          <b>"Go back. "</b>
          "Your later throws are kept, and Replay makes them again. A new throw drops them, and Undo puts them back."
        </li>
        <li>
          <b>"Change one throw. "</b>
          "Go to its moment, change the tool or the aim, and press Replace throw. The later throws are kept, though the forecast leaves them out. One whose tool is no longer in the bag is skipped."
        </li>
        <li><b>"Turn. "</b>"A throw or a catch that's off center sets her spinning."</li>
        <li>
          <b>"Catch. "</b>
          "She catches any tool that comes back within her reach, and it pushes her again."
        </li>
        <li>
          <b>"Arrive. "</b>
          "Reach the green ring within the speed limit, with the handle in her lamp's beam."
        </li>
        <li>
          <b>"Keep your tools. "</b>
          "Getting home earns a star, half the equipment by mass earns two, and all of it three."
        </li>
      </ul>
      <shortcuts.Sheet commands={keys.commands}/>
    </div>
  </dialog.Dialog>
}
