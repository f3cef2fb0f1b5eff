// The padlocks in the room.
import ../game
import ../scene/camera

// They're drawn in front of all the furniture, so each has its piece's color to say whose it is.
pub view Padlocks() {
  for piece in game.layout.pieces key piece.kind() {
    if not game.arrangement.is_locked(piece.kind()) { continue }
    spot = camera.center_of(piece.placement.anchor).plus(camera.point(0.0, 0.0, 0.1))
    <g
      class="padlock"
      data-kind={piece.kind().name}
      style.--hue={piece.kind().hue}
      transform="translate({spot.text()})"
    >
      <circle r="17"/>
      <path d="M -4.5 -2 v -3.5 a 4.5 4.5 0 0 1 9 0 v 3.5"/>
      <rect x="-8" y="-2.5" width="16" height="12" rx="2"/>
    </g>
  }
}
