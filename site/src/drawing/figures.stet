// The little huts, the tower, the pine and the cloud. Each is drawn in the model's units with its
// tip at the origin, so that a sight line ends just where its picture does.
import browser
import math { pi }
import ../rules/layer { Landmark }
import ../rules/vector { Vector }
import ./brush { Pen, ink }

const lamplight = "#ffeaa6"
const slate = "#55494a"

pub fn draw(pen: Pen, landmark: Landmark, tip: Vector, scale: F64) {
  pen.save()
  pen.translate(tip.x, tip.y)
  pen.scale(scale, scale)
  match landmark {
    :red_hut => hut(pen, "#d6402f", "#8f2a22")
    :blue_hut => hut(pen, "#3d7fd0", "#274f86")
    :yellow_hut => hut(pen, "#f7c52b", "#b9821a")
    :tower => tower(pen)
    :pine => pine(pen)
    :cloud => cloud(pen)
  }

  pen.restore()
}

fn shape(pen: Pen, color: Str, corners: [(Int, Int)]) {
  brush.polygon(pen, corners.map(((x, y)) => Vector(F64(x), F64(y))), color)
  brush.edge(pen, ink, 1.8)
}

fn box(pen: Pen, color: Str, left: Int, top: Int, right: Int, bottom: Int) {
  shape(pen, color, [(left, top), (right, top), (right, bottom), (left, bottom)])
}

fn hut(pen: Pen, wall: Str, roof: Str) {
  box(pen, slate, 14, 4, 21, 20)
  shape(pen, wall, [(0, 5), (27, 25), (27, 54), (-27, 54), (-27, 25)])
  shape(pen, roof, [(0, 0), (37, 26), (32, 33), (0, 11), (-32, 33), (-37, 26)])
  box(pen, slate, -17, 34, -5, 54)
  box(pen, lamplight, 5, 33, 17, 44)
}

fn tower(pen: Pen) {
  shape(pen, "#ece4d4", [(-14, 48), (14, 48), (20, 114), (-20, 114)])
  shape(pen, "#c9bfb0", [(6, 48), (14, 48), (20, 114), (9, 114)])
  box(pen, "#ece4d4", -19, 28, 19, 52)
  shape(pen, "#6b4c8a", [(0, 0), (26, 30), (-26, 30)])
  box(pen, lamplight, -12, 36, -3, 46)
  box(pen, lamplight, 3, 36, 12, 46)
  box(pen, slate, -5, 66, -1, 78)
  box(pen, slate, -9, 95, 2, 114)
}

fn pine(pen: Pen) {
  box(pen, "#7a5537", -4, 66, 4, 87)
  shape(pen, "#24603f", [(0, 30), (29, 72), (-29, 72)])
  shape(pen, "#2e724a", [(0, 14), (22, 50), (-22, 50)])
  shape(pen, "#3b8656", [(0, 0), (15, 29), (-15, 29)])
}

fn cloud(pen: Pen) {
  pen.begin_path()
  pen.arc(-44, 6, 16, 0.5 * pi, 1.55 * pi)
  pen.arc(-16, -8, 25, 1.05 * pi, 1.85 * pi)
  pen.arc(21, -5, 20, 1.25 * pi, 1.95 * pi)
  pen.arc(45, 7, 15, 1.45 * pi, 0.5 * pi)
  pen.close_path()
  pen.fill_style = "#ffffff"
  pen.fill()
  brush.edge(pen, "#6f8ba3", 2.2)
}
