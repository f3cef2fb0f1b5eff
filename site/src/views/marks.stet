// What's chalked on the floor: where each piece will unfold, and what people are waiting for.
import ../day/day { Day }
import ../day/plans
import ../rules/floor
import ../rules/furniture { Piece }
import ../rules/layout { Layout }
import ../scene/room { corner_of }

pub view Footprints(layout: Layout, selected: furniture.Kind?) {
  for piece in layout.pieces key piece.kind() {
    <Footprint
      layout={layout}
      piece={piece}
      is_selected={piece.kind() == selected}
      is_dimmed={selected is some(kind) and kind != piece.kind()}
    />
  }
}

view Footprint(layout: Layout, piece: Piece, is_selected: Bool, is_dimmed: Bool) {
  live has_no_way_in = plans.fault_of(layout, piece.kind()) == :no_way_in

  <g
    class="footprint"
    class.selected={is_selected}
    class.dimmed={is_dimmed}
    data-kind={piece.kind().name}
    style.--hue={piece.kind().hue}
  >
    for square in piece.sweep {
      // Pieces that share a square are drawn one inside another.
      earlier = layout.pieces.count(
        other => Int(other.kind()) < Int(piece.kind()) and other.sweep.has(square)
      )
      inset = 4 + 8 * min(earlier, 4)
      <g transform={corner_of(square)} data-square={floor.name_of(square)}>
        <rect
          class="chalk"
          class.spring={not piece.working.has(square)}
          x={inset}
          y={inset}
          width={100 - 2 * inset}
          height={100 - 2 * inset}
          rx="9"
        />
        if piece.seats.has(square) { <Feet is_cut_off={@has_no_way_in}/> }
      </g>
    }
  </g>
}

// The selected piece's squares, and any on which one piece would open into another.
pub view Outlines(layout: Layout, selected: furniture.Kind?) {
  for piece in layout.pieces key piece.kind() {
    for square in piece.sweep {
      if layout.in_the_way(piece.kind(), [square]) is not none {
        <Dispute square={square}/>
      } else if piece.kind() == selected and not piece.stored.has(square) {
        <rect
          class="outline"
          class.spring={not piece.working.has(square)}
          style.--hue={piece.kind().hue}
          transform={corner_of(square)}
          x="3"
          y="3"
          width="94"
          height="94"
          rx="10"
        />
      }
    }
  }
}

// Where a piece would be stored and unfold, and which way it would face, if it were moved.
pub view Ghost(piece: Piece) {
  live facing = piece.placement.facing

  <g class="ghost" data-kind={piece.kind().name} style.--hue={piece.kind().hue}>
    for square in piece.sweep {
      <rect
        class.stored={piece.stored.has(square)}
        data-square={floor.name_of(square)}
        transform={corner_of(square)}
        x="8"
        y="8"
        width="84"
        height="84"
        rx="9"
      />
    }
    <path
      transform="{corner_of(piece.placement.anchor)} rotate({90 * Int(@facing)} 50 50)"
      d="M 32 74 L 50 90 L 68 74"
    />
  </g>
}

view Dispute(square: floor.Square) {
  <rect
    class="disputed"
    data-square={floor.name_of(square)}
    transform={corner_of(square)}
    x="2"
    y="2"
    width="96"
    height="96"
    rx="9"
  />
}

view Feet(is_cut_off: Bool) {
  <g class="feet" class.cut-off={is_cut_off}>
    <path d="M 40 33 c 8 0 8 13 6 20 h -11 c -3 -7 -3 -20 5 -20 M 35 57 h 11 c 1 12 -12 12 -11 0"/>
    <path d="M 60 33 c 8 0 8 13 5 20 h -11 c -2 -7 -2 -20 6 -20 M 54 57 h 11 c 1 12 -12 12 -11 0"/>
    if is_cut_off { <path class="cross" d="M 26 26 L 74 74 M 74 26 L 26 74"/> }
  </g>
}

// The floor that each person who's waiting would like to unfold over.
pub view Wanted(day: Day, minute: Int) {
  for who, agenda in day.agendas key who {
    holdup = day.activity_at(who, minute).holdup() else continue
    kind = agenda.errands[holdup.errand].furniture else continue
    item = day.home_at(minute).items.first_where(item => item.piece.kind() == kind) else continue
    for square in item.piece.sweep {
      <rect
        class="chalk wanted"
        style.--hue={kind.hue}
        transform={corner_of(square)}
        x="6"
        y="6"
        width="88"
        height="88"
        rx="9"
      />
    }
  }
}

pub view Disputes(day: Day, minute: Int) {
  for who in 0..day.spans.size {
    holdup = day.activity_at(who, minute).holdup() else continue
    for square in holdup.squares { <Dispute square={square}/> }
  }
}

pub view Inspected(square: floor.Square) {
  <rect class="inspected" transform={corner_of(square)} x="3" y="3" width="94" height="94" rx="9"/>
}
