// The Pecking Order: a game of settling new hens into a backyard flock.
import widgets/dialog
import widgets/tooltips
import ./arranging
import ./commands
import ./play
import ./views/basket { Basket }
import ./views/clock
import ./views/daytime { Daytime }
import ./views/guide { Guide }
import ./views/help { Help }
import ./views/night { Night }
import ./views/notebook { Notebook }
import ./views/tools

view Page() {
  // A control outside the yard may need the arrow keys, so giving it the focus lets a fixture go.
  <main class="light" on.keydown={commands.press(event)} on.focusin={arranging.choose(none)}>
    <header class="masthead">
      <h1>"The Pecking Order"</h1>
      <clock.Controls/>
      <Help/>
    </header>
    <div class="outdoors">
      if play.is_save_unreadable {
        <p class="alert warning" role="alert">
          "Your saved game couldn't be read. If you play on, the game shown here will replace it."
        </p>
      }
      <div class="stage" on.focusin={event.stop_propagation()}>
        if play.current.is_night() { <Night/> } else { <Daytime/> }
        if arranging.chosen is some(fixture) { <tools.FixtureButtons fixture={fixture}/> }
      </div>
      <Guide/>
      <div class="tray"><tools.Shed/><Basket/></div>
    </div>
    <Notebook/>
    <tooltips.Tooltips/>
    <dialog.ConfirmDialog/>
  </main>
}
