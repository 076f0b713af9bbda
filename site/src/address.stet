// The page's address, which names a far mountain while one is open.
import router
import ./destination { Destination }

pub fn named_mountain() -> Text? { router.query("mountain") }

// This adds no step to the browser's Back.
pub fn show(destination: Destination) {
  if destination is :far(far) {
    router.replace("?mountain={far.slug()}")
  } else if named_mountain() is not none {
    router.replace(Href.on_this_site(router.url.cut('?').0) else "/")
  }
}
