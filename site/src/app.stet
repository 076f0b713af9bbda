// A puzzle in which contour layers are stacked until hikers' postcards come true.
import widgets/tooltips
import ./views/postcards { Postcards }
import ./views/shelf { Shelf }
import ./views/stage { Stage }

view Page() {
  <div class="desk light">
    <header><h1>"A Mountain in Slices"</h1></header>
    <main>
      <Shelf/>
      <div class="scenery"><Stage/></div>
      <Postcards/>
    </main>
    <tooltips.Tooltips/>
  </div>
}
