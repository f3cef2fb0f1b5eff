// The miniature, with the tools for arranging it.
import icons { Icon }
import ../playback
import ../scene/replay
import ./controls
import ../rules/floor { Square }
import ../rules/furniture { Kind }
import ../dragging
import ../forecast
import ../game
import ../hand
import ../pointer
import ../scene/camera
import ../scene/daylight
import ../scene/room { Room }
import ../scene/tableau
import ../suggest
import ./forecasting
import ./guidance
import ./marks
import ./padlocks { Padlocks }
import ./suggesting

pub view Stage() {
  <div class="stage-and-notes">
    <Miniature/>
    if suggest.reply is some(reply) { <suggesting.Note reply={reply}/> }
    if forecast.is_on { <forecasting.Note/> }
  </div>
}

view Miniature() {
  live scene = match playback.time {
    some(time) => replay.tableau_at(game.day, game.residents, time)
    none => tableau.of_layout(dragging.layout, game.chapter.newcomer, hand.demonstration)
  }

  live sky = daylight.sky(@scene.minute)

  fn press_piece(kind: Kind, event: PointerEvent) {
    hand.pick(kind)
    dragging.begin(kind, :piece, event)
  }

  fn press_square(square: Square, event: PointerEvent) {
    if playback.is_watching { return playback.inspect(square) }
    hand.press_square(square)
    if hand.selected_piece is some(piece) and piece.stored.has(square) {
      dragging.begin(piece.kind(), :piece, event)
    }
  }

  // Over furniture, only the release can tell a click on the mark from a drag of what's under it.
  fn press_mark(square: Square, event: PointerEvent) {
    if piece_under(@scene, event) is some(kind) {
      dragging.begin(kind, :mark(square), event)
    } else {
      hand.put_on(square)
      if hand.selected is some(kind) { dragging.begin(kind, :piece, event) }
    }
  }

  <section
    class="stage"
    aria-label="The apartment"
    style.background-color="rgb({@sky.0} {@sky.1} {@sky.2})"
  >
    <svg
      id="room"
      viewBox="{camera.left} {camera.top} {camera.width} {camera.height}"
      role={if forecast.prospects is none { "img" } else { "group" }}
      aria-label="A floor of five squares by four, with the door at C1"
      class.dragging={dragging.is_dragging}
      // With both of these handlers, it's the picture that follows a pressed pointer. A piece's own
      // elements can't, since they come and go as it moves.
      on.pointerdown={}
      on.pointermove={if forecast.is_on { forecast.point_at(pointer.square_under(event)) }}
      on.pointerleave={forecast.point_at(none)}
    >
      <Room
        scene={@scene}
        on.press_square={press_square(value.0, value.1)}
        on.press_piece={press_piece(value.0, value.1)}
      >
        if playback.minute is some(minute) {
          if playback.inspected is some(square) { <marks.Inspected square={square}/> }
          <marks.Wanted day={game.day} minute={minute}/>
        } else {
          <marks.Footprints layout={dragging.layout} selected={hand.selected}/>
        }
        view overlay() {
          if playback.minute is some(minute) {
            <marks.Disputes day={game.day} minute={minute}/>
          } else {
            <marks.Outlines layout={dragging.layout} selected={hand.selected}/>
            if suggest.reply is some(:offer(offer)) { <suggesting.Moves offer={offer}/> }
            if forecast.looked_at is some(prospect)
                and not dragging.layout.pieces.has(prospect.trial.piece) {
              <marks.Ghost piece={prospect.trial.piece}/>
            }
          }
        }
      </Room>
      <Padlocks/>
      <forecasting.Marks on.press={press_mark(value.0, value.1)}/>
    </svg>
    if playback.minute is some(minute) {
      <controls.Clock minute={minute}/>
      <guidance.Commentary minute={minute}/>
      <div class="tools handling">
        <button on.click={playback.put_away()}><Icon name={icons.move}/>"Rearrange"</button>
      </div>
    } else {
      <guidance.Advice/>
      <Tools/>
      <forecasting.Switch/>
    }
    <controls.Controls/>
  </section>
}

fn piece_under(scene: tableau.Tableau, event: PointerEvent) -> Kind? {
  spot = try pointer.floor_at(event.client_x, event.client_y)
  room.piece_over(scene, spot) else hand.stored_on(try pointer.square_under(event))
}

view Tools() {
  live can_move = hand.selected_piece is not none and not hand.has_locked_piece

  <div class="tools history">
    <button
      class="icon"
      aria-label="Undo"
      data-tip="Undo"
      disabled={not game.can_undo}
      on.click={hand.undo()}
    >
      <Icon name={icons.undo_2}/>
    </button>
    <button
      class="icon"
      aria-label="Redo"
      data-tip="Redo"
      disabled={not game.can_redo}
      on.click={hand.redo()}
    >
      <Icon name={icons.redo_2}/>
    </button>
    <button
      data-tip="Moves one piece to where a three-star layout has it"
      disabled={game.score.stars() == 3}
      on.click={hand.take_hint()}
    >
      <Icon name={icons.lightbulb}/>"Hint"
    </button>
    <suggesting.Button/>
  </div>
  <div class="tools handling">
    <button
      data-tip="Turn the piece"
      data-tip-keys="R"
      disabled={not @can_move}
      on.click={hand.turn()}
    >
      <Icon name={icons.rotate_cw}/>"Turn"
    </button>
    <button
      data-tip="Send it back to the hall"
      data-tip-keys="Delete"
      disabled={not @can_move}
      on.click={hand.take_out()}
    >
      <Icon name={icons.package}/>"Take out"
    </button>
    <button
      data-tip={
        if hand.has_locked_piece { "Unlock the piece" } else { "Keep the piece where it is" }
      }
      data-tip-keys="L"
      aria-pressed={hand.has_locked_piece}
      disabled={hand.selected_piece is none}
      on.click={hand.toggle_lock()}
    >
      <Icon name={icons.lock}/>"Lock"
    </button>
  </div>
}
