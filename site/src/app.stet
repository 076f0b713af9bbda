// A puzzle in which contour layers are stacked until hikers' postcards come true.
import widgets/toasts
import widgets/tooltips
import ./address { ByClipboard, Sharing }
import ./hand
import ./keys
import ./locker
import ./viewpoint
import ./views/header { Header }
import ./views/lookout { Lookout }
import ./views/postcards { Postcards }
import ./views/shelf { Shelf }
import ./views/stage { Stage }
import ./views/victory { Victory }

// Nothing else writes to the browser's storage.
claim never uses Storage.set except [locker.put, locker.set_aside]

with Sharing = ByClipboard {}

view Page() {
  <div class="desk light" on.keydown={keys.press(event)}>
    <Header/>
    <main>
      <Shelf/>
      <div class="scenery">
        <Stage/>
        if viewpoint.lookout is some(viewer) { <Lookout viewer={viewer}/> }
      </div>
      if hand.shows_win { <Victory/> }
      <Postcards/>
    </main>
    <toasts.ToastList/>
    <tooltips.Tooltips/>
  </div>
}
