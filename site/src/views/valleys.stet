// The dialog for going to another valley, or starting this one again.
import icons { Icon }
import widgets/dialog
import ../focus
import ../session
import ../valley { Valley }
import ./thumbnail { Thumbnail }

var is_open = false

pub view ValleysButton() {
  <button aria-label="Valleys" on.click={@is_open = true}>
    <Icon name={icons.map}/>
    <span class="wide-only">"Valleys"</span>
  </button>
  if @is_open {
    <dialog.Dialog class="valleys" aria-label="Choose a valley" on.close={@is_open = false}>
      <h2>"Choose a valley"</h2>
      <p class="muted">"Each one keeps its own town, so you can come back."</p>
      <div class="choices">
        for valley in Valley.all { <Choice valley={valley}/> }
      </div>
      <footer>
        <button class="ghost danger" on.click={await start_over()}>"Start this valley over"</button>
        <button on.click={@is_open = false}>"Close"</button>
      </footer>
    </dialog.Dialog>
  }
}

view Choice(valley: Valley) {
  live game = session.game_in(valley)

  <button
    class="plain choice"
    aria-label={valley.title}
    aria-pressed={valley == session.game.valley}
    on.click={visit(valley)}
  >
    <Thumbnail town={@game.town}/>
    <b>{valley.title} <small>{@game.progress.rank()}</small></b>
    <span class="muted">{valley.blurb}</span>
  </button>
}

fn visit(valley: Valley) {
  session.visit(valley)
  focus.reset()
  @is_open = false
}

fn start_over() {
  valley = session.game.valley
  is_sure = await dialog.confirm(
    "Start {valley.title} over?",
    detail: "Everything that you've built there will be gone.",
    accept: "Start over",
    is_destructive: true,
  )

  // Another tab may have gone to a different valley while the question was up.
  if not is_sure or valley != session.game.valley { return }
  session.start_over()
  focus.reset()
  @is_open = false
}
