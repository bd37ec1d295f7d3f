// The Pecking Order: a game of settling new hens into a backyard flock.
import widgets/tooltips
import ./views/basket { Basket }
import ./views/clock
import ./views/daytime { Daytime }

view Page() {
  <main class="light">
    <header class="masthead">
      <h1>"The Pecking Order"</h1>
      <clock.Controls/>
    </header>
    <div class="outdoors">
      <div class="stage"><Daytime/></div>
      <div class="tray"><Basket/></div>
    </div>
    <tooltips.Tooltips/>
  </main>
}
