// The miniature, with the tools for arranging it.
import icons { Icon }
import ../day/plans
import ../game
import ../hand
import ../scene/camera
import ../scene/daylight
import ../scene/room { Room }
import ../scene/tableau
import ../story/words
import ./marks

pub view Stage() {
  live scene = tableau.of_layout(game.layout, hand.demonstration)
  live sky = daylight.sky(@scene.minute)

  <section
    class="stage"
    aria-label="The apartment"
    style.background-color="rgb({@sky.0} {@sky.1} {@sky.2})"
  >
    <svg
      id="room"
      viewBox="{camera.left} {camera.top} {camera.width} {camera.height}"
      role="img"
      aria-label="A floor of five squares by four, with the door at C1"
    >
      <Room
        scene={@scene}
        on.press_square={hand.press_square(value)}
        on.press_piece={hand.pick(value)}
      >
        <marks.Footprints layout={game.layout} selected={hand.selected}/>
      </Room>
    </svg>
    <Guidance/>
    <Tools/>
  </section>
}

view Guidance() {
  <p class="guidance" class.complaint={hand.complaint is not none} role="status">
    {hand.complaint else advice()}
  </p>
}

// The next thing to see to, starting with the piece that's selected.
fn advice() -> Text {
  if hand.selected is some(kind) {
    if plans.fault_of(game.layout, kind) is some(fault) { return words.fault_advice(kind, fault) }
    return "The {kind.noun} has room to open. Turn it, move it, or pick another piece."
  }

  for kind in game.chapter.furniture() {
    fault = plans.fault_of(game.layout, kind) else continue
    if fault == :not_placed {
      return "The {kind.noun} is still in the hall. Drag it in, or pick it and then a square."
    }

    return words.fault_advice(kind, fault)
  }

  "Everything has room to open. Run the day to see who gets in whose way."
}

view Tools() {
  <div class="tools history">
    <button
      class="icon"
      aria-label="Undo"
      data-tip="Undo"
      disabled={not game.can_undo}
      on.click={
        hand.select(none)
        game.undo_change()
      }
    >
      <Icon name={icons.undo_2}/>
    </button>
    <button
      class="icon"
      aria-label="Redo"
      data-tip="Redo"
      disabled={not game.can_redo}
      on.click={
        hand.select(none)
        game.redo_change()
      }
    >
      <Icon name={icons.redo_2}/>
    </button>
    <button
      data-tip="Moves one piece to where a three-star layout has it"
      disabled={game.score.stars() == 3}
      on.click={hand.take_hint()}
    >
      <Icon name={icons.lightbulb}/>"Hint"
    </button>
  </div>
  <div class="tools handling">
    <button
      data-tip="Turn the piece"
      data-tip-keys="R"
      disabled={hand.selected_piece is none}
      on.click={hand.turn()}
    >
      <Icon name={icons.rotate_cw}/>"Turn"
    </button>
    <button
      data-tip="Send it back to the hall"
      data-tip-keys="Delete"
      disabled={hand.selected_piece is none}
      on.click={hand.take_out()}
    >
      <Icon name={icons.package}/>"Take out"
    </button>
  </div>
}
