// Suggest's button, its offer on the floor, and the note under the room that puts it in words.
import icons { Icon }
import ../game
import ../rules/floor { Square }
import ../scene/camera { Point, center_of }
import ../story/score { Score }
import ../story/suggestions { Offer }
import ../story/words
import ../suggest
import ./marks

pub view Button() {
  <button
    id="suggest"
    data-tip="Finds the best move of one or two pieces"
    disabled={not suggest.can_ask}
    on.click={suggest.ask()}
  >
    <Icon name={icons.sparkles}/>"Suggest"
  </button>
}

pub view Moves(offer: Offer) {
  for piece in offer.moved_from(game.layout) key piece.kind() {
    from = game.layout.find(piece.kind()) else continue
    <marks.Ghost piece={piece}/>
    if from.placement.anchor != piece.placement.anchor {
      path = trail(from.placement.anchor, piece.placement.anchor)
      <g class="trail" style.--hue={piece.kind().hue}>
        <path class="halo" d={path}/><path d={path}/>
      </g>
    }
  }
}

// An arrow between two squares. It bends, and stops short, so that the two of a swap stay apart.
fn trail(from: Square, to: Square) -> Text {
  (start, end) = (center_of(from), center_of(to))
  bend = start.toward(end, 0.5).plus(sideways(end.minus(start)).times(0.25))
  (tail, tip) = (start.plus(step(start, bend)), end.plus(step(end, bend)))
  back = step(end, bend).times(0.8)
  (left, right) = (tip.plus(back).plus(sideways(back)), tip.plus(back).minus(sideways(back)))
  "M {flat(tail)} Q {flat(bend)} {flat(tip)} M {flat(left)} L {flat(tip)} L {flat(right)}"
}

fn sideways(way: Point) -> Point { Point { x: -way.y, y: way.x } }

// A fifth of a square, from one point toward another.
fn step(from: Point, to: Point) -> Point {
  way = to.minus(from)
  way.times(0.2 / way.dot(way).sqrt())
}

// The floor is drawn with a hundred units to a square.
fn flat(point: Point) -> Text { "{(point.x * 100.0).round()} {(point.y * 100.0).round()}" }

pub view Note(reply: suggest.Reply) {
  // The focus goes back to where it came from, since these buttons are about to go.
  fn close() {
    suggest.drop()
    Window.focus("suggest")
  }

  <section class="panel suggestion" aria-label="The suggestion">
    <div role="status">
      match reply {
        :thinking => <p>
          <span class="spinner"></span>"Thinking about every move of one or two pieces…"
        </p>
        :offer(offer) => <Terms offer={offer}/>
        :no_offer(dead_end) => {
          <p><b>{words.no_offer(dead_end, not game.arrangement.locked.is_empty())}</b></p>
          <p>"Try Hint, which leads to a three-star layout."</p>
        }
      }
    </div>
    <footer>
      if reply is :offer(_) {
        <button
          class="primary"
          on.click={
            suggest.accept()
            close()
          }
        >
          "Do it"
        </button>
      }
      <button on.click={close()}>
        if reply is :no_offer(_) { "OK" } else { "No thanks" }
      </button>
    </footer>
  </section>
}

view Terms(offer: Offer) {
  live after = Score.of_layout(game.chapter, offer.layout)

  <p><b>{words.what_goes_where(game.layout, offer.moved_from(game.layout))}</b></p>
  <p>"Now: {words.tally_text(game.tally)}."</p>
  <p>"After: {words.tally_text(offer.tally)}."</p>
  <p>{words.tasks_saved_and_lost(game.score, @after)}</p>
}
