// The celebration when the town first sustains every trade.
import widgets/dialog
import ../session
import ../trade { Trade }
import ./emblem { Emblem }
import ./thumbnail { Thumbnail }

pub view Charter() {
  <dialog.AlertDialog
    class="charter"
    aria-label="Market charter"
    on.close={session.end_celebration()}
  >
    <div class="medals">
      for i, trade in Trade.all key i {
        <span style.animation-delay="{i * 90}ms"><Emblem trade={trade}/></span>
      }
    </div>
    <h2>"A market charter for {session.game.valley.title}"</h2>
    <Thumbnail town={session.town}/>
    <p>
      "By day {session.town.day.with_commas()}, its {session.walks.homes.size} households sustain every trade from the baker to the telescope maker. You never opened a single shop."
    </p>
    <button class="primary" autofocus on.click={session.end_celebration()}>"Keep building"</button>
  </dialog.AlertDialog>
}
