// Forecast's switch, its marks on the floor, and the note under the room that explains them.
import ../forecast
import ../hand
import ../rules/floor { Square }
import ../scene/camera
import ../story/forecasts { Mark }
import ../story/words

pub view Switch() {
  <label class="forecast-switch" data-tip="Marks where the piece that you pick would do better">
    <input
      type="checkbox"
      role="switch"
      checked={forecast.is_on}
      on.change={forecast.turn_on(checked)}
    />
    "Forecast"
  </label>
}

// These are drawn upright, in front of the furniture. Tab stops at each.
pub view Marks(on.press: (Square, PointerEvent)) {
  for prospect in forecast.prospects else [] key prospect.trial.square() {
    square = prospect.trial.square()
    <g
      class="forecast-mark {prospect.mark.name}"
      data-square={floor.name_of(square)}
      transform="translate({corner_of(square)})"
      role="button"
      tabindex="0"
      aria-label={words.reading(prospect)}
      on.focus={forecast.point_at(square)}
      on.blur={forecast.point_at(none)}
      on.keydown.enter={hand.put_on(square)}
      on.keydown.space.prevent={hand.put_on(square)}
      on.pointerdown={if event.button == 0 { on.press((square, event)) }}
      // A star's edge is over the next square, and has to read out the one that a click would
      // choose.
      on.mousemove={forecast.point_at(square)}
    >
      <Badge mark={prospect.mark}/>
    </g>
  }
}

// A mark keeps to its square's far corner, which is clear of the footprints, and is the last that
// furniture hides.
fn corner_of(square: Square) -> Text {
  camera.center_of(square).plus(camera.point(-0.3, -0.3, 0.0)).text()
}

view Badge(mark: Mark) {
  <g class="forecast-badge" data-mark={mark.name}>
    <circle r={if mark == :best { 17 } else { 13 }}/>
    <path d={shape_of(mark)}/>
  </g>
}

table shape_of(mark: Mark) -> Str {
  :best   => "M 0 -14 L 4 -5 L 13.5 -4.5 L 6.5 2 L 8.5 11.5 L 0 6.5 L -8.5 11.5 L -6.5 2 L -13.5 -4.5 L -4 -5 Z"
  :better => "M 0 -9 L 8.5 6 H -8.5 Z"
  :same   => "M -7 -3.5 H 7 M -7 3.5 H 7"
  :worse  => "M 0 7.5 L 7 -4.5 H -7 Z"
}

pub view Note() {
  <section class="panel forecast-note" aria-label="The forecast">
    <p role="status">
      match (hand.selected, forecast.prospects) {
        (none, _) => "Pick a piece to see where it would do better."
        (some(kind), _) if hand.has_locked_piece => "{words.locked(kind)}"
        (some(kind), none) => {
          <span class="spinner"></span>
          "Thinking about the {kind.noun}…"
        }
        (some(kind), some(prospects)) => if forecast.looked_at is some(prospect) {
          "{words.reading(prospect)}"
        } else {
          "{words.best_squares(kind, prospects)}"
        }
      }
    </p>
    <ul>
      for mark in Mark.all {
        <li>
          <svg viewBox="-20 -20 40 40" aria-hidden="true"><Badge mark={mark}/></svg>{mark.label}
        </li>
      }
    </ul>
  </section>
}
