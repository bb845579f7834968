// The bar along the top: the title, the date and the clock's controls.
import icons { Icon }
import ../session { Pace }
import ./help { HelpButton }
import ./valleys { ValleysButton }

pub view Masthead() {
  <header class="masthead">
    <hgroup>
      <h1>"Shops Open by Themselves"</h1>
      <p class="standing">"{session.game.valley.title} · " <b>{session.game.progress.rank()}</b></p>
    </hgroup>
    <p class="day">"Day {session.town.day.with_commas()}"</p>
    <TimeControls/>
    <ValleysButton/>
    <HelpButton/>
  </header>
}

view TimeControls() {
  <div class="segmented" role="group" aria-label="Time">
    for pace in Pace.all {
      <button
        aria-label={pace.label}
        data-tip={pace.label}
        aria-pressed={session.pace == pace}
        on.click={session.set_pace(pace)}
      >
        <Icon
          name={match pace {
            :paused => icons.pause
            :steady => icons.play
            :brisk => icons.fast_forward
          }}
        />
      </button>
    }
  </div>
  <button class="icon" aria-label="Next day" data-tip="Next day" on.click={session.step()}>
    <Icon name={icons.step_forward}/>
  </button>
}
