// Tells a finger that drags from one that scrolls. The page hears the start of both, and only hears
// that it was a scroll when the browser cancels the pointer, so nothing can act on it until then.

pub type Axis = horizontal | vertical

// A browser has decided whether to scroll by the time that a finger has gone this many pixels.
const reach = 15.0

pub fn can_scroll(event: PointerEvent) -> Bool { event.touch or event.pen }

// Whether it has come far enough to tell, and more across the way that scrolls than along it.
pub fn is_across(scrolling: Axis, start: (F64, F64), event: PointerEvent) -> Bool {
  (wide, tall) = ((event.client_x - start.0).abs(), (event.client_y - start.1).abs())
  (along, across) = if scrolling == :horizontal { (wide, tall) } else { (tall, wide) }
  across > along and wide * wide + tall * tall > reach * reach
}
