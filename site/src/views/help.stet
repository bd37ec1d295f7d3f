// How to play, and the way to start over.
import widgets/dialog
import widgets/shortcuts
import ../art/fixtures { Miniature }
import ../commands
import ../play
import ../rules/yard { Kind }

var is_open = false

pub fn open() {
  if play.is_playing { play.pause() }
  @is_open = true
}

action start_over() {
  skip if running

  @is_open = false
  detail = "You'll go back to six hens, and lose this flock's history."
  if await dialog.confirm(
    "Start over?",
    detail: detail,
    accept: "Start over",
    is_destructive: true,
  ) {
    play.start_over()
  }
}

table use_of(kind: Kind) -> Str {
  :dish   => "It feeds one hen at a time. She won't let a lesser hen eat or bathe anywhere nearby that she can see. A red line warns you of that."
  :bath   => "Every hen needs one each day, and guards it as she does a dish."
  :perch  => "One hen at a time can preen here in safety, after a squabble."
  :screen => "Hens duck under it, but can't see through it. It makes close neighbors private, and hides squabbles from watchers."
}

pub view Help() {
  <button on.click={open()}>"Help"</button>
  if @is_open {
    <dialog.Dialog class="help" aria-label="How to keep hens" on.close={@is_open = false}>
      <h2 tabindex="-1" autofocus>"How to keep hens"</h2>
      <p>
        "A hen lays one egg a day, once she's fed, bathed, unruffled and at odds with no hen in the run, unless she's sore or in the pen. A full basket on a peaceful night, with no two of the flock at odds, brings another hen if the pen is empty. With twelve hens, it makes a perfect dozen."
      </p>
      <div class="topics">
        <section><Politics/></section>
        <section><Equipment/></section>
        <section><Patches/></section>
        <section><Pen/></section>
      </div>
      <footer>
        <button on.click={start_over()}>"Start over…"</button>
        <button class="primary" on.click={@is_open = false}>"Back to the yard"</button>
      </footer>
    </dialog.Dialog>
  }
}

view Politics() {
  <h3>"What a hen knows"</h3>
  <p>
    "She remembers how her last meeting with each hen went, and the contests that she watched. She knows nothing else. She challenges strangers and hens she has beaten, and yields to those who beat her."
  </p>
  <p>
    "She also draws conclusions. If she sees a stranger beat one of her betters, she yields without a fight. If she sees one of her betters lose to a hen she has beaten, she wants a rematch."
  </p>
  <h3>"Circles and feuds"</h3>
  <p>
    "Pecking has the edge over staring, staring over flapping, and flapping over pecking, so wins can run in a circle. A circle is peaceful until its hens see each other lose."
  </p>
  <h3>"The crown"</h3>
  <p>
    "The hen at the top of the chart wears the crown, even if she's sore or in the pen. Of hens who share its top row and haven't met, it's the one who came to the yard first. If she's in a circle, nobody wears it, since no hen of a circle is above the rest. It changes nothing in play."
  </p>
  <h3>"The fence"</h3>
  <p>
    "When two hens both challenge, they squabble. Through the fence they can only stare, which settles the matter and ruffles nobody."
  </p>
}

view Patches() {
  <h3>"Bare patches"</h3>
  <p>
    "A hen who loses a squabble gains a bare patch, up to four. Wins, stare-downs and giving way leave none. With two or more she's sore, and doesn't lay, though an egg that she has already laid still counts. Patches never change whom she challenges, or who wins."
  </p>
  <p>
    "Overnight, a hen who lost no squabble that day heals one patch, or all of them if she sleeps in the hutch."
  </p>
}

view Pen() {
  <h3>"A rest in the pen"</h3>
  <p>
    "Until the gate shuts at 6:30 pm, you can put any hen in the empty pen from her page. She drops what she was doing, even an unfinished egg, and stays until you open the gate. She watches, has stare-downs and sleeps in the hutch, but doesn't lay. Her meal, bath and feathers stay as they were until she's back or a new day starts."
  </p>
  <p>
    "While she's there, being at odds with her keeps nobody off the nest. But she's still one of the flock: the basket isn't full without her egg, her quarrels count at nightfall, and no newcomer or ending comes until she's back."
  </p>
}

view Equipment() {
  <h3>"What's in the shed"</h3>
  for kind in Kind.all {
    <div class="item">
      <svg viewBox="-22 -16 44 32" aria-hidden="true"><Miniature kind={kind}/></svg>
      <p><strong>"{kind.label}. "</strong>{use_of(kind)}</p>
    </div>
  }
  <h3>"Keys"</h3>
  <p>"The arrows move the thing you've chosen, T turns a screen, and Delete puts it away."</p>
  <shortcuts.Sheet commands={commands.all}/>
}
