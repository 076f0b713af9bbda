// Whatever happens in the middle of a drag, the drag counts in full or not at all.
import test_tabs { BrowserTab, open_tab }
import ./player { camera_of, model, pixel_at, point }
import ./rules/grid { Point }
import ./stored { saved_game, saved_pose }

with test_tabs

table Interruption | calls_it_off: Bool {
  escape           | true
  undo_and_redo    | true
  lifted_finger    | false
  canceled_finger  | false
}

fn interrupt(tab: BrowserTab, how: Interruption) {
  match how {
    :escape => tab.press("escape")
    :undo_and_redo => for key in ["ctrl+z", "ctrl+shift+z"] { tab.press(key) }
    :lifted_finger | :canceled_finger => {
      tab.finger_down(model(), 40.0, 40.0)
      if how == :lifted_finger { tab.finger_up() } else { tab.cancel_touch() }
    }
  }
}

test "a drag is called off by Escape or by a change, and never by another pointer" {
  set_time_limit(120s)
  how = Interruption.all[each(0..Interruption.all.size)]
  (is_from_shelf, has_moved) = (each(true, false), each(true, false))
  tab = open_tab("/")
  tab.set_reduced_motion(true)
  camera = camera_of(tab)
  tab.click(if is_from_shelf { "Meadow" } else { "Summit" })
  before = saved_game(tab)
  top = if is_from_shelf { 180 } else { 120 }

  if is_from_shelf { tab.hover("Summit") } else { point(tab, pixel_at(camera, 0, 0, top)) }
  tab.pointer_down()
  if has_moved { point(tab, pixel_at(camera, -40, 40, top)) }
  interrupt(tab, how)
  point(tab, pixel_at(camera, -40, 120, top))
  tab.pointer_up()

  if how.calls_it_off {
    expect saved_game(tab) == before
  } else {
    expect saved_pose(tab, "The Molehill", 2).at == Point(-40, 120)
  }
}
