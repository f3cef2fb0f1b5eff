// The list of furniture, from which pieces are picked up.
import icons { Icon }
import ../dragging
import ../day/errands { day_length }
import ../day/plans
import ../game
import ../hand
import ../presses { Axis }
import ../rules/furniture { Kind }
import ../scene/props
import ../story/words

pub view Tray() {
  <section class="panel tray" aria-label="Furniture">
    <h2>"Furniture"</h2>
    <ul class="pieces">
      for kind in game.chapter.furniture().reversed() { <li><Card kind={kind}/></li> }
    </ul>
    <Legend/>
  </section>
}

// The way that a finger on a card can scroll, which has to match `touch-action` in tray.css.
fn scroll_axis() -> Axis {
  if Window.matches_media("(width < 760px)") { :horizontal } else { :vertical }
}

view Card(kind: Kind) {
  live fault = plans.fault_of(game.layout, kind)
  live is_locked = game.arrangement.is_locked(kind)
  live status = match (@fault, game.layout.find(kind)) {
    (some(problem), _) => words.fault_label(problem)
    (none, some(piece)) => "Stored on {words.square_names(piece.stored)}"
    (none, none) => panic("a piece that's missing has a fault")
  }

  // A drag ends with a click too, which mustn't wipe what the drop had to say.
  fn pick() {
    if hand.selected != kind { hand.pick(kind) }
  }

  <button
    class="plain piece"
    class.waiting={@fault == :not_placed}
    class.faulty={@fault is some(:hits(_) | :no_way_in)}
    data-kind={kind.name}
    style.--hue={kind.hue}
    aria-label={kind.label}
    aria-description={if @is_locked { "{@status}, locked" } else { @status }}
    aria-pressed={hand.selected == kind}
    on.click={pick()}
    on.pointerdown={dragging.begin(kind, :card, event, scrolls: scroll_axis())}
    on.pointermove={}
  >
    <props.Thumbnail kind={kind}/>
    <span class="about">
      <b>{kind.label}</b>
      <small>{@status}</small>
      <Hours kind={kind}/>
    </span>
    <Shape kind={kind}/>
    if @is_locked { <span class="padlock"><Icon name={icons.lock}/></span> }
  </button>
}

// When the residents would like to have it open. Pieces whose hours differ can share their floor.
view Hours(kind: Kind) {
  live wanted =
    game.residents.flat_map(person => person.schedule()).filter(errand => errand.furniture == kind)

  <svg class="hours" viewBox="0 0 {day_length} 10" preserveAspectRatio="none" aria-hidden="true">
    for i, errand in @wanted key i {
      <rect x={errand.earliest} width={errand.ends(errand.earliest) - errand.earliest} height="10"/>
    }
  </svg>
}

// The piece from above, opening to the right.
view Shape(kind: Kind) {
  live cells = kind.cells()
  live middle =
    (@cells.map(cell => cell.across).min() else 0) + (@cells.map(cell => cell.across).max() else 0)

  <svg class="shape" viewBox="0 {-10 - 5 * @middle} 40 30" aria-hidden="true">
    for i, cell in @cells key i {
      <g transform="translate({cell.ahead * 10} {-cell.across * 10})"><Swatch role={cell.role}/></g>
    }
  </svg>
}

view Swatch(role: furniture.Role) {
  <rect class="cell {role.name}" x="0.9" y="0.9" width="8.2" height="8.2" rx="1.5"/>
  if role == :seat { <circle class="way-in" cx="5" cy="5" r="1.8"/> }
}

view Legend() {
  <ul class="legend">
    for role in furniture.Role.all {
      <li>
        <svg viewBox="0 0 10 10" aria-hidden="true"><Swatch role={role}/></svg>{meaning(role)}
      </li>
    }
    <li><span class="hours-sample"></span>"when it's wanted, 18:00 to 18:00"</li>
  </ul>
}

table meaning(role: furniture.Role) -> Str {
  :body   => "stored"
  :leaf   => "folds out"
  :seat   => "way in"
  :spring => "springs over"
}

pub view PieceInTheAir() {
  if dragging.in_the_air is some((kind, (x, y))) {
    <div class="in-the-air" style.left="{x}px" style.top="{y}px">
      <props.Thumbnail kind={kind}/>
    </div>
  }
}
