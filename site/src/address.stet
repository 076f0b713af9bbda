// The page's address, which names a far mountain while one is open.
import browser
import router
import ./destination { Destination }
import ./far/ranges { Far }

pub fn named_mountain() -> Text? { router.query("mountain") }

fn path() -> Text { router.url.cut('#').0.cut('?').0 }

pub fn link_to(far: Far) -> Text { "{window.origin}{path()}?mountain={far.slug()}" }

// The clipboard is behind a port of our own, so that a test can have it refuse.
pub port Sharing {
  copy_text(text: Str) within forever -> copied | refused
}

pub data ByClipboard {}

pub ByClipboard is Sharing {
  fn copy_text(self, text: Str) -> Sharing.copy_text {
    if await Clipboard.write(text) { :copied } else { :refused }
  }
}

// This adds no step to the browser's Back.
pub fn show(destination: Destination) {
  if destination is :far(far) {
    router.replace("?mountain={far.slug()}")
  } else if named_mountain() is not none {
    router.replace(Href.on_this_site(path()) else "/")
  }
}
