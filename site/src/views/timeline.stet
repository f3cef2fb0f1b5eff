// The whole day at a glance: a lane for each resident, with arrows to whoever they waited for.
import icons { Icon }
import ../day/day { Span }
import ../day/errands { day_length }
import ../day/tenancy
import ../game
import ../hand
import ../playback
import ../presses { Press }
import ../rules/floor { Square }
import ../rules/furniture { Kind }
import ../scene/figures { Portrait }
import ../story/people { Person }
import ../story/score { Wait }
import ../story/words

// These are in pixels. Times are in percent, so that the lanes stretch and their text doesn't.
const ruler_height = 18
const lane_height = 28

fn percent(minutes: Int) -> Text { "{(F64(minutes) * 100.0 / F64(day_length)).to_fixed(2)}%" }

fn lane_top(lane: Int) -> Int { ruler_height + lane * lane_height }

pub view Timeline() {
  live busiest = tenancy.busiest_square(game.day)
  live square = playback.inspected else @busiest
  live lane_count = game.residents.size + 1

  <section
    class="panel timeline"
    aria-label="Timeline"
    style.--lane="{lane_height}px"
    style.--ruler="{ruler_height}px"
  >
    <ul class="names">
      for who, person in game.residents key person { <Name who={who} person={person}/> }
      <SquarePicker square={@square}/>
    </ul>
    <div class="lanes">
      <svg height={lane_top(@lane_count)} aria-hidden="true">
        <Ruler/>
        for who, person in game.residents key person { <Lane who={who} person={person}/> }
        <SquareLane square={@square} top={lane_top(game.residents.size)}/>
        for i, wait in game.score.waits key i { <Arrow wait={wait}/> }
        <Playhead/>
      </svg>
      <Scrubber/>
    </div>
    <Key/>
  </section>
}

view Name(who: Size, person: Person) {
  live status = if playback.minute is some(minute) {
    words.status(game.day, who, minute)
  } else {
    Text(person.job)
  }

  <li data-person={person.name}>
    <Portrait person={person}/><b>{person.label}</b><small>{@status}</small>
  </li>
}

view SquarePicker(square: Square) {
  <li>
    <label>
      <span class="wide-only">"The life of square"</span>
      <select
        aria-label="Square to follow"
        value={Int(square)}
        on.change={playback.inspect(Square.of(value) else return)}
      >
        for choice in 0..floor.square_count {
          <option value={choice}>{floor.name_of(Square(choice))}</option>
        }
      </select>
    </label>
  </li>
}

view Ruler() {
  <defs>
    <pattern
      id="hatch"
      width="6"
      height="6"
      patternUnits="userSpaceOnUse"
      patternTransform="rotate(45)"
    >
      <rect width="6" height="6" fill="#ffd9cc"/>
      <rect width="3" height="6" fill="#d9452f"/>
    </pattern>
  </defs>
  <rect
    class="night"
    x={percent(errands.at(20, 0))}
    width={percent(errands.at(6, 15) - errands.at(20, 0))}
    y={ruler_height}
    height="100%"
  />
  for hour in 0..24 {
    <line
      class="hour"
      x1={percent(hour * 60)}
      x2={percent(hour * 60)}
      y1={ruler_height - 3}
      y2="100%"
    />
    if hour % 2 == 0 {
      <text class="hour-label" class.minor={hour % 6 != 0} x={percent(hour * 60)} y="11">
        {errands.clock_text(hour * 60)}
      </text>
    }
  }
}

view Lane(who: Size, person: Person) {
  <g class="lane" data-person={person.name} transform="translate(0 {lane_top(who)})">
    for i, span in game.day.spans[who] key i { <Stretch who={who} span={span}/> }
    for i, detour in game.day.detours key i {
      if detour.who == who {
        <circle class="detour" cx={percent(detour.minute)} cy="14" r="4"/>
      }
    }
    for i, miss in game.score.misses key i {
      if miss.who == who {
        // A meal that's missed with its cooking is marked lower, or one cross would hide the other.
        y = if miss.outcome is :nothing_cooked(_) { 23 } else { 14 }
        <svg class="miss" x={percent(miss.minute())} y={y}>
          <circle r="7"/><path d="M -3 -3 l 6 6 m 0 -6 l -6 6"/>
        </svg>
      }
    }
  </g>
}

view Stretch(who: Size, span: Span) {
  (x, width) = (percent(span.from), percent(span.to - span.from))
  errands = game.day.agendas[who].errands

  match span.activity {
    :using(errand, _, _) => if errands[errand].furniture is some(kind) {
      <Block from={span.from} to={span.to} kind={kind} label={errands[errand].doing}/>
    }
    :away(errand, _) => if span.to - span.from >= 150 {
      <svg x={x} width={width} height={lane_height}>
        <text class="away" x="50%" y="18">{errands[errand].doing}</text>
      </svg>
    }
    :waiting(_) | :heading(_, _, some(_)) => <rect
      class="waiting"
      x={x}
      width={width}
      y="4"
      height="20"
      fill="url(#hatch)"
    />
    :idle => <rect class="idle" x={x} width={width} y="12" height="4"/>
    :heading(_, _, none) | :stowing(_, _) | :leaving(_) => <rect
      class="bustling"
      x={x}
      width={width}
      y="10"
      height="8"
    />
  }
}

view Block(from: Int, to: Int, kind: Kind, label: Str) {
  <svg
    class="block"
    data-kind={kind.name}
    x={percent(from)}
    width={percent(to - from)}
    y="4"
    height="20"
    style.--hue={kind.hue}
  >
    <rect width="100%" height="20" rx="4"/>
    // A short stretch only has room for an icon, and the very shortest only for its color.
    if to - from >= 9 * label.size + 8 {
      <text x="50%" y="14">{label}</text>
    } else if to - from >= 20 {
      <svg class="emblem" x="50%">
        <g transform="translate(-6.5 3.5) scale(0.54)"><Emblem kind={kind}/></g>
      </svg>
    }
  </svg>
}

view Emblem(kind: Kind) {
  match kind {
    :kitchen => <Icon name={icons.cooking_pot}/>
    :tub => <Icon name={icons.bath}/>
    :table => <Icon name={icons.utensils}/>
    :piano => <Icon name={icons.music}/>
    :futon | :mattress | :wall_bed => <Icon name={icons.bed}/>
  }
}

view SquareLane(square: Square, top: Int) {
  <g class="square-lane" transform="translate(0 {top})">
    <line class="divider" x2="100%"/>
    for i, held in tenancy.of_square(game.day, square) key i {
      <Block from={held.from} to={held.to} kind={held.kind} label={held.kind.noun}/>
    }
  </g>
}

view Arrow(wait: Wait) {
  is_downward = wait.holdup.other > wait.who
  (from, to) = if is_downward { (24, 11) } else { (4, 17) }

  <svg class="arrow" x={percent((wait.from + wait.to) / 2)}>
    <path d="M 0 {lane_top(wait.who) + from} V {lane_top(wait.holdup.other) + to} m -4 {if is_downward { -5 } else { 5 }} l 4 {if is_downward { 5 } else { -5 }} l 4 {if is_downward { -5 } else { 5 }}"/>
  </svg>
}

view Playhead() {
  if playback.minute is some(minute) {
    <rect
      class="to-come"
      x={percent(minute)}
      width={percent(day_length - minute)}
      y={ruler_height}
      height="100%"
    />
    <svg class="playhead" x={percent(minute)}>
      <line y1="12" y2="100%"/><path d="M -5 10 h 10 l -5 8 Z"/>
    </svg>
  }
}

// An unseen slider lies over the lanes, so that the pointer, a finger and the keys all wind the
// day.
view Scrubber() {
  // The slider moves as soon as it's touched, but the day only follows once the finger is lifted or
  // goes sideways. Until then, this has the finger, and the minute that it has moved the slider to.
  var undecided: (Press, Int?)? = none

  live minute = playback.minute else 0
  live position = @undecided?.1 else @minute

  fn begin(event: PointerEvent) {
    press = Press(event, scrolls: :vertical)
    @undecided = if press.may_scroll() { (press, none) } else { none }
  }

  fn slide_to(wanted: Int) {
    if @undecided is some((press, _)) { @undecided = (press, wanted) } else { hand.wind_to(wanted) }
  }

  fn follow(event: PointerEvent) {
    (press, _) = @undecided else return
    if press.owns(event) and press.has_set_off(event) { catch_up() }
  }

  fn catch_up() {
    if @undecided.take() is some((_, some(wanted))) { hand.wind_to(wanted) }
  }

  <input
    type="range"
    aria-label="Time of day"
    aria-valuetext={errands.clock_text(@minute)}
    min="0"
    max={day_length}
    value={@position}
    on.input={slide_to(value)}
    on.pointerdown={begin(event)}
    on.pointermove={follow(event)}
    on.pointerup={catch_up()}
    // A slanting swipe can go on moving the slider after its pointer is canceled.
    on.touchend={@undecided = none}
    on.touchcancel={@undecided = none}
    on.click={hand.wind_to(@minute)}
    on.focus={hand.let_go()}
  />
}

view Key() {
  <ul class="key">
    <li><span class="hatched"></span>"waiting, with an arrow to whoever is in the way"</li>
    <li><span class="busy"></span>"walking, opening or stowing"</li>
    <li><span class="ring"></span>"picked another task"</li>
    <li><span class="cross">"×"</span>"missed"</li>
    <li class="tip">"Drag along the lanes to wind the day by hand."</li>
  </ul>
}
