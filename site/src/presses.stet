// Tells a press that drags from one that only clicks, or scrolls. The page hears the start of them
// all, and only hears that it was a scroll when the browser cancels the pointer, so nothing can act
// on a finger until it's lifted or has set off another way.

// A press that wanders by fewer pixels than this is only a click.
const slack = 6.0

// A browser has decided whether to scroll by the time that a finger has gone this many pixels.
const reach = 15.0

pub type Axis = horizontal | vertical

pub type Press {
  pointer: Int,
  pub readonly start: (F64, F64),
  // The way that it may be scrolling. It's none for a mouse, and where nothing scrolls.
  scroll_axis: Axis?,
}

// `scrolls` is the way that a finger can scroll from what's pressed.
pub fn Press.new(event: PointerEvent, scrolls: Axis? = none) -> Press {
  Press {
    pointer: event.id,
    start: (event.client_x, event.client_y),
    scroll_axis: if event.touch or event.pen { scrolls } else { none },
  }
}

pub fn Press.owns(self, event: PointerEvent) -> Bool { event.id == @pointer }

pub fn Press.may_scroll(self) -> Bool { @scroll_axis is not none }

// Whether it has come too far to be a click.
pub fn Press.has_moved(self, event: PointerEvent) -> Bool {
  (wide, tall) = @distances_to(event)
  wide + tall >= slack
}

// Whether it's now known to be a drag. One that may be scrolling has to have come far enough to
// tell, and more across the way that scrolls than along it.
pub fn Press.has_set_off(self, event: PointerEvent) -> Bool {
  axis = @scroll_axis else return @has_moved(event)
  (wide, tall) = @distances_to(event)
  (along, across) = if axis == :horizontal { (wide, tall) } else { (tall, wide) }
  across > along and wide * wide + tall * tall > reach * reach
}

fn Press.distances_to(self, event: PointerEvent) -> (F64, F64) {
  ((event.client_x - @start.0).abs(), (event.client_y - @start.1).abs())
}
