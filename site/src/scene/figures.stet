// The residents, who are wooden peg dolls.
import ../story/people { Person }
import ./tableau { Figure }

table skin(person: Person) -> Literal {
  :ada  => "#f6d0b1"
  :bo   => "#e9b98c"
  :cleo => "#9a6242"
  :dev  => "#c58c5e"
  :elif => "#eec29f"
}

// Each outline is drawn round a head whose center is the origin.
table Hair | color: Literal | behind: Str                              | fringe: Str {
  bob      | "#b5502a"      | "M -20 12 V -2 a 20 20 0 0 1 40 0 V 12 q -20 7 -40 0 Z" | "M -17 -2 a 17 17 0 0 1 34 0 q -10 -1 -17 -8 q -6 7 -17 8 Z"
  cap      | "#f0b429"      | "M -18 2 a 18 18 0 1 1 36 0 Z"           | "M -18 -5 a 18 16 0 0 1 36 0 h 7 q 1 4 -3 4 H -18 Z"
  puffs    | "#2b1d1c"      | "M -14 -5 a 10 10 0 1 1 9 -11 h 10 a 10 10 0 1 1 9 11 Z" | "M -17 -1 a 17 17 0 0 1 34 0 q -5 -9 -17 -9 t -17 9 Z"
  quiff    | "#25222e"      | "M -16 -8 q 0 -18 22 -17 q 12 1 10 17 Z" | "M -17 0 a 17 17 0 0 1 34 0 l -4 -8 q -14 2 -24 -2 Z"
  toque    | "#ffffff"      | "M -13 -14 a 9 9 0 1 1 4 -15 a 10 10 0 0 1 18 0 a 9 9 0 1 1 4 15 Z" | "M -16 -7 l 2 -10 h 28 l 2 10 q -16 -3 -32 0 Z"
}

table hair(person: Person) -> Hair {
  :ada  => :bob
  :bo   => :cap
  :cleo => :puffs
  :dev  => :quiff
  :elif => :toque
}

pub view Head(person: Person, is_asleep: Bool = false, is_cross: Bool = false) {
  <path d={hair(person).behind} fill={hair(person).color}/>
  <circle r="16.5" fill={skin(person)}/>
  <path d={hair(person).fringe} fill={hair(person).color}/>
  if is_asleep {
    <path class="line" d="M -9 3 q 3 3 6 0 M 3 3 q 3 3 6 0"/>
  } else {
    <circle class="eye" cx="-6" cy="2.5" r="1.9"/>
    <circle class="eye" cx="6" cy="2.5" r="1.9"/>
    <path
      class="line"
      d={if is_cross { "M -3.5 10.5 q 3.5 -2.5 7 0" } else { "M -3.5 8.5 q 3.5 3.5 7 0" }}
    />
  }
}

pub view Portrait(person: Person) {
  <svg class="portrait" viewBox="-26 -31 52 52" style.--hue={person.hue} aria-hidden="true">
    <Head person={person}/>
  </svg>
}

pub view Doll(figure: Figure) {
  <g
    class="doll"
    data-person={figure.person.name}
    data-posture={figure.posture.name}
    transform="translate({figure.spot.text()})"
    opacity={figure.opacity}
    style.--hue={figure.person.hue}
  >
    match figure.posture {
      :sleeping => {
        <g transform="scale(0.92) rotate(-14)"><Head person={figure.person} is_asleep={true}/></g>
        <Drift mark="z" y={-24}/>
      }
      :bathing => {
        <g transform="translate(0 -38)"><Head person={figure.person}/></g>
        for i, x in [-16, 15, -6, 6] key i {
          <circle class="foam" cx={x} cy={-19 + i / 2 * 4} r="8.5"/>
        }
        <Drift mark="°" y={-44}/>
      }
      else => <Upright figure={figure}/>
    }
  </g>
}

view Upright(figure: Figure) {
  live height = if figure.posture is :sitting | :playing { 30 } else { 42 }

  <ellipse class="shadow" cy="2" rx="20" ry="11"/>
  <g
    class="body"
    class.busy={figure.posture != :standing}
    class.fidgeting={figure.waiting_for is not none}
  >
    <path
      class="clothes"
      d="M -17 0 L -13 {8 - @height} Q 0 {-6 - @height} 13 {8 - @height} L 17 0 A 17 9 0 0 1 -17 0 Z"
    />
    <text class="initial" y={12 - @height / 2}>{figure.person.label[..1]}</text>
    <g transform="translate(0 {-10 - @height})">
      <Head person={figure.person} is_cross={figure.waiting_for is not none}/>
    </g>
  </g>
  if figure.posture == :playing { <Drift mark="♪" y={-56}/> }
}

// Little marks that float up, such as a sleeper's z's.
view Drift(mark: Str, y: Int) {
  <g class="drift" transform="translate(18 {y})" aria-hidden="true">
    <text>{mark}</text>
    <text class="late">{mark}</text>
  </g>
}

// Shows whom someone is waiting for.
pub view Thought(figure: Figure, other: Person) {
  <g
    class="thought"
    data-person={figure.person.name}
    data-for={other.name}
    transform="translate({figure.spot.text()}) translate(0 -108)"
  >
    <path
      class="bubble"
      d="M -22 -20 h 44 a 12 12 0 0 1 12 12 v 14 a 12 12 0 0 1 -12 12 H 8 l -8 10 l -8 -10 h -14 a 12 12 0 0 1 -12 -12 v -14 a 12 12 0 0 1 12 -12 Z"
    />
    <path class="hourglass" d="M -24 -11 h 15 l -15 20 h 15 Z"/>
    <g transform="translate(13 1) scale(0.66)"><Head person={other}/></g>
  </g>
}
