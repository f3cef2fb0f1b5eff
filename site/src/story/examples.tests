// Layouts that were chosen by hand, and that several tests share. Each is named for its chapter.
import ../rules/floor { Square, a1, a2, a3, a4, b2, b4, c3, c4, d1, d3, d4, e2, e4 }
import ../rules/furniture { Facing, Kind }

// Everything gets done, but with a wait that costs the third star.
pub const waiting_bo: List<(Kind, Square, Facing)> = [
  (:futon, a1, :front),
  (:kitchen, d1, :front),
  (:tub, e4, :back),
  (:mattress, a4, :right),
  (:table, b2, :front),
]

// Every piece can be used, but four tasks are missed, and there are hours of waiting.
pub const crowded_elif: List<(Kind, Square, Facing)> = [
  (:futon, e4, :back), (:kitchen, a3, :right), (:tub, d1, :front), (:mattress, b2, :right),
  (:table, d4, :back), (:wall_bed, c4, :back), (:piano, a1, :right),
]

// One piece can't be used, and moving the mattress mends that.
pub const blocked_dev: List<(Kind, Square, Facing)> = [
  (:futon, a2, :right), (:kitchen, d1, :front), (:tub, a1, :right), (:mattress, d4, :left),
  (:table, a3, :right), (:wall_bed, e2, :left), (:piano, c3, :right),
]

// Two pieces can't be used. Moving the tub and the table would mend one, and nothing mends both.
pub const stuck_elif: List<(Kind, Square, Facing)> = [
  (:futon, c4, :back), (:kitchen, e4, :back), (:tub, d1, :right), (:mattress, b4, :right),
  (:table, a3, :right), (:wall_bed, b2, :back), (:piano, d3, :right),
]
