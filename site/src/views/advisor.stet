// The panel that says what to try next.
import ../advice
import ../focus
import ../session
import ../trade { Trade }

pub view Advisor() {
  live next = advice.next_step(session.game, session.walks)

  <section class="panel advice">
    <h2>{@next.title}</h2>
    <p>
      "{@next.text} "
      if @next.trade is some(trade) and trade != focus.trade {
        <button class="link" on.click={focus.show_trade(trade)}>"Show on the map"</button>
      }
    </p>
    <p class="goal">
      "Goal: sustain every trade at once"
      <b>"{session.game.progress.sustained_count()} of {Trade.all.size}"</b>
    </p>
  </section>
}
