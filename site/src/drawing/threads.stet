// Draws sight lines. One is solid as far as the viewer can see, and dotted past a cross where it
// meets rock. Its color says whether that's what the postcard wants.
import browser
import ../rules/vector { Vector }
import ./brush { Pen, paper }
import ./scene { Scene, Spot, Thread }

const strands_per_thread = 28

// A short length of the solid part, which can be hidden by what's in front of it.
pub data Strand { from: Spot, to: Spot, color: Text, width: F64 }

fn color_of(thread: Thread) -> Text {
  if thread.agrees { "#15734f" } else { "#d92f26" }
}

fn ends(scene: Scene, thread: Thread) -> (Spot, Spot)? {
  (try scene.tip(thread.viewer), try scene.tip(thread.target))
}

pub fn strands(scene: Scene, thread: Thread) -> List<Strand> {
  (from, to) = ends(scene, thread) else return []
  step = thread.clear_share / F64(strands_per_thread)
  List.filled_by(strands_per_thread, i => Strand {
    from: from.toward(to, F64(i) * step),
    to: from.toward(to, F64(i + 1) * step),
    color: color_of(thread),
    width: if thread.agrees { 1.8 } else { 3.2 },  // The lines that need work stand out.
  })
}

pub fn Strand.draw(self, pen: Pen, scene: Scene) {
  pen.line_cap = :butt
  brush.line(pen, [scene.pixel(@from), scene.pixel(@to)], paper, @width + 2.0)
  pen.line_cap = :round
  brush.edge(pen, @color, @width)
}

// The parts of a line that show through the mountain.
pub fn draw_trace(pen: Pen, scene: Scene, thread: Thread) {
  (from, to) = ends(scene, thread) else return
  color = color_of(thread)
  stop = scene.pixel(from.toward(to, thread.clear_share))
  pen.global_alpha = 0.35
  brush.line(pen, [scene.pixel(from), stop], color, 2.0)
  pen.global_alpha = 1
  if thread.line.is_clear() { return }

  pen.save()
  pen.set_line_dash([0.5, 6.0])
  brush.line(pen, [stop, scene.pixel(to)], color, 2.4)
  pen.restore()

  scale = scene.camera.mark_scale()
  brush.oval(pen, stop, 7.5 * scale, 7.5 * scale, color)
  brush.edge(pen, paper, 1.5 * scale)
  for arm in [Vector(2.6, 2.6), Vector(2.6, -2.6)] {
    brush.line(pen, [stop - arm * scale, stop + arm * scale], paper, 1.8 * scale)
  }
}
