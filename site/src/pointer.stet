// What's under the pointer: a panel of the page, a point of the floor or a square.
import page
import ./rules/floor { Square }
import ./scene/camera { Point }

pub fn is_over(panel: Str, event: PointerEvent) -> Bool {
  box = page.rect(panel) else return false
  0.0 <= event.client_x - box.x < box.width and 0.0 <= event.client_y - box.y < box.height
}

// The picture is centered in its element, and as large as will fit.
pub fn floor_at(client_x: F64, client_y: F64) -> Point? {
  box = try page.rect("#room")
  scale = min(box.width / camera.width, box.height / camera.height)
  camera.floor_under(
    camera.left + camera.width / 2.0 + (client_x - box.x - box.width / 2.0) / scale,
    camera.top + camera.height / 2.0 + (client_y - box.y - box.height / 2.0) / scale,
  )
}

// The square of floor under the pointer, whatever furniture stands in front of it.
pub fn square_under(event: PointerEvent) -> Square? {
  spot = try floor_at(event.client_x, event.client_y)
  floor.square_at(try spot.x.floor().to_int(), try spot.y.floor().to_int())
}
