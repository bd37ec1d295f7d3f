// The Pecking Order: a game of settling new hens into a backyard flock.
import ./play
import ./views/daytime { Daytime }

view Page() {
  <main class="light">
    <header class="masthead">
      <h1>"The Pecking Order"</h1>
      <button class="primary" on.click={if play.is_playing { play.pause() } else { play.resume() }}>
        if play.is_playing { "Pause" } else { "Play" }
      </button>
    </header>
    <div class="outdoors">
      <div class="stage"><Daytime/></div>
    </div>
  </main>
}
