// A far mountain has an address, and a place of its own in the saved game.
import test_tabs { BrowserTab, css, open_blank_tab }
import ./address { Sharing }
import ./far/charts { puzzle_at }
import ./far/ranges { Far }
import ./player {
  has_banner, loose_count, open_link, press_hint, shows_far, supports, type_number, visit_mountain,
}
import ./rules/grid { Point, Pose }
import ./stored { Form, clear_storage, cowbell_begun, open_game, saved_pose }

with test_tabs

const no_such_mountain = "There's no such mountain."

fn shows_cowbell_begun(tab: BrowserTab) -> Bool {
  tab.texts(css(".signpost")) == ["2 of 8 Cowbell Hill"]
    and supports(tab) == ["on Valley floor", "loose", "loose"]
    and saved_pose(tab, "Cowbell Hill", 1) == Pose { at: Point(80, -40), turn: 5 }
    and tab.address() == "/"
}

test "a link's mountain becomes the latest, and leaves a saved game as it was" {
  tab = open_game(cowbell_begun().stored(form: each(Form.all)), address: "/?mountain=peak-7")
  expect shows_far(tab, :peak, 7) and loose_count(tab) == 6
  press_hint(tab, 1)
  tab.visit("/")
  expect shows_far(tab, :peak, 7) and loose_count(tab) == 5
  expect not tab.is_visible(no_such_mountain)
  visit_mountain(tab, "Cowbell Hill")
  expect shows_cowbell_begun(tab)
  tab.click(css(".signpost"))
  expect tab.is_visible("You've rebuilt 1 of 8.")
}

test "an address that names no real mountain opens the latest, and says so" {
  set_time_limit(120s)
  slug = each("fell-0", "fell-1000", "alp-3", "fell-99999999999999999999", "")
  tab = open_game(cowbell_begun().stored(form: each(Form.all)), address: "/?mountain={slug}")
  expect shows_cowbell_begun(tab) and tab.is_visible(no_such_mountain)
}

test "a bad address gives way to that of the latest mountain, if that's a far one" {
  tab = open_link("/?mountain=hill-3")
  tab.visit("/?mountain=alp-3")
  expect shows_far(tab, :hill, 3) and tab.is_visible(no_such_mountain)
}

test "two far mountains that share a name keep their own stacks and marks" {
  expect puzzle_at(Far { size: :hill, number: 2 }).title
    == puzzle_at(Far { size: :peak, number: 8 }).title
  tab = open_link("/?mountain=hill-2")
  press_hint(tab, 3)
  tab.visit("/?mountain=peak-8")
  expect loose_count(tab) == 6
  press_hint(tab, 1)
  tab.visit("/?mountain=hill-2")
  expect has_banner(tab)
  expect tab.stored_keys(:local).filter(it => it.contains("rebuilt")) == ["progress/rebuilt/hill-2"]
}

test "changing mountains adds no step to Back" {
  tab = open_link("/?mountain=peak-3")
  tab.visit("/?mountain=hill-1")
  press_hint(tab, 3)
  tab.click("Next mountain")
  expect shows_far(tab, :hill, 2)
  visit_mountain(tab, "The Molehill")
  tab.back()
  expect shows_far(tab, :peak, 3)
}

test "a copied link gives a friend the same mountain, and none of the stack" {
  set_time_limit(120s)
  tab = open_link("/")
  expect not tab.is_visible("Copy link")
  for (size, number) in [("Hill", "5"), ("Peak", "40"), ("Fell", "12")] {
    type_number(tab, size, number)
  }

  press_hint(tab, 2)
  tab.click("Copy link")
  expect tab.is_visible("The link to Fell 12 is copied.")
  link = tab.copied() else panic("nothing was copied")
  site = link.strip_suffix("/?mountain=fell-12") else panic("the link ends wrongly")
  expect site.starts_with("http") and site.split('/').list().size == 3

  friend = open_link(link[site.size..], browser: "friend")
  expect shows_far(tab, :fell, 12) and shows_far(friend, :fell, 12)
  expect loose_count(friend) == supports(friend).size
  press_hint(friend, 2)
  expect supports(friend) == supports(tab)
  for index in [1, 2] {
    expect saved_pose(friend, "fell-12", index) == saved_pose(tab, "fell-12", index)
  }
}

data LockedClipboard {}

LockedClipboard is Sharing {
  fn copy_text(self, _text: Str) -> Sharing.copy_text { :refused }
}

test "Copy link says when the browser refuses" with Sharing = LockedClipboard {} {
  tab = open_link("/?mountain=hill-1")
  tab.click("Copy link")
  expect tab.is_visible("Couldn't copy the link. It's in the address bar.")
}

test "a far mountain's header is no taller than the eight's, and has its name if there's room" {
  set_time_limit(120s)
  tab = open_blank_tab()
  tab.set_reduced_motion(true)
  if each(false, true) { tab.add_touch_screen() }
  for (width, has_name) in [(1280, true), (1160, true), (920, false), (768, true), (390, false)] {
    tab.resize(width, 800)
    clear_storage(tab)
    tab.visit("/")
    usual = tab.bounding_box(css(".desk > header"))
    tab.visit("/?mountain=peak-8")
    expect tab.bounding_box(css(".desk > header")) == usual
    expect tab.is_visible(css(".far-name")) == has_name and tab.is_visible("Copy link")
  }
}
