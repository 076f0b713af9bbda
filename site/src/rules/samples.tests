// Shapes that are simple enough to work answers out by hand.
import ./grid { Point }
import ./outline { Outline }

pub fn block(west: Int, south: Int, east: Int, north: Int) -> Outline {
  Outline.through([Point(west, south), Point(east, south), Point(east, north), Point(west, north)])
}
