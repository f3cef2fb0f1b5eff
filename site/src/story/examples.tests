// Layouts that were chosen by hand, and that several tests share. Each is named for its chapter.
import ../rules/floor { Square }
import ../rules/furniture { Facing, Kind }

// Everything gets done, but with a wait that costs the third star.
pub const waiting_bo: List<(Kind, Square, Facing)> = [
  (:futon, 0, :front), (:kitchen, 3, :front), (:tub, 19, :back), (:mattress, 15, :right),
  (:table, 6, :front),
]

// Every piece can be used, but four tasks are missed, and there are hours of waiting.
pub const crowded_elif: List<(Kind, Square, Facing)> = [
  (:futon, 19, :back), (:kitchen, 10, :right), (:tub, 3, :front), (:mattress, 6, :right),
  (:table, 18, :back), (:wall_bed, 17, :back), (:piano, 0, :right),
]

// One piece can't be used, and moving the mattress mends that.
pub const blocked_dev: List<(Kind, Square, Facing)> = [
  (:futon, 5, :right), (:kitchen, 3, :front), (:tub, 0, :right), (:mattress, 18, :left),
  (:table, 10, :right), (:wall_bed, 9, :left), (:piano, 12, :right),
]

// Two pieces can't be used. Moving the tub and the table would mend one, and nothing mends both.
pub const stuck_elif: List<(Kind, Square, Facing)> = [
  (:futon, 17, :back), (:kitchen, 19, :back), (:tub, 3, :right), (:mattress, 16, :right),
  (:table, 10, :right), (:wall_bed, 6, :back), (:piano, 13, :right),
]
