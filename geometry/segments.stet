// Straight lines between two corners.

import ./corners { Corner }

// The ends are different points.
pub type Segment { pub readonly start: Corner, pub readonly end: Corner }

internal fn Segment.new(start: Corner, end: Corner) -> Segment { Segment { start, end } }
