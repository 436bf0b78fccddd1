// The rules and the keys, in a dialog.
import icons { Icon }
import widgets/dialog { Dialog }
import widgets/shortcuts
import ./keys

pub view Help() {
  var is_open = false
  var was_clicked = false

  fn open(event: PointerEvent) {
    @is_open = true
    @was_clicked = event.click_count > 0
  }

  // The dialog hands the focus back to its button, which only suits someone who tabbed there.
  fn close() {
    @is_open = false
    if @was_clicked { keys.focus_toss() }
  }

  <button class="ghost icon" aria-label="How to play" on.click={open(event)}>
    <Icon name={icons.circle_question_mark}/>
  </button>
  if @is_open {
    <Dialog class="help" aria-label="How to play" on.close={close()}>
      // Otherwise the button at the end gets the focus, and a small screen scrolls down to it.
      <h2 tabindex="-1" autofocus>"How to play"</h2>
      <p>
        "It's closing time. Toss the basins onto the three mats so that they settle into stacks low enough to carry. Each is drawn cut open, with its width on it."
      </p>
      <ul>
        <li>
          <b>"Aim. "</b>
          "Drag the handles or the sliders. A high arc drops in steeply, and a low one skids."
        </li>
        <li>
          <b>"Nest. "</b>"A basin is nested when it rests inside a wider one, the same way up."
        </li>
        <li>
          <b>"Cover. "</b>
          "A big basin on a small one wastes space. Upside down, it can be a low lid."
        </li>
        <li>
          <b>"Carry. "</b>
          "The porter rocks each stack, and takes it away if nothing slides off and it's no taller than the dashed line."
        </li>
      </ul>
      <h3>"Market night"</h3>
      <p>
        "Choose a night from 1 to 999, and better your score on its 24 basins. The night waits for you if you leave."
      </p>
      <ul>
        <li>
          <b>"Send. "</b>
          "The porter makes four trips, each for one stack. If it passes, he takes it as a load and its mat is free. If not, it stays, and the trip is spent. No take-back goes past a trip."
        </li>
        <li>
          <b>"Pick off. "</b>
          "Twice a night, on your turn, press a loose basin on its card, or tab to it and press Enter. It comes to her hand upright, to be tossed again, and whatever lay on it falls. It costs no trip or points, but no take-back goes past it."
        </li>
        <li>
          <b>"Score. "</b>
          "A load earns its basins times one more than its nested basins, so three with two nested make 9. Each basin lying spilled costs 2."
        </li>
        <li>
          <b>"Close. "</b>
          "After the last toss, call the porter. He tries every stack, and that costs no trip."
        </li>
      </ul>
      <shortcuts.Sheet commands={keys.commands}/>
      <footer>
        <button class="primary" on.click={close()}>"Back to the stall"</button>
      </footer>
    </Dialog>
  }
}
