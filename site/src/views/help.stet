// The rules, in the player's words.
import icons { Icon }
import widgets/dialog
import widgets/shortcuts
import ../commands
import ../departure { days_to_bid, days_to_settle }
import ../progress { days_to_sustain }
import ../town { days_remembered, fatal_misses }

pub view HelpButton() {
  var is_open = false

  <button class="icon" aria-label="How it works" data-tip="How it works" on.click={@is_open = true}>
    <Icon name={icons.circle_question_mark}/>
  </button>
  if @is_open {
    <dialog.Dialog class="help" aria-label="The rules" on.close={@is_open = false}>
      <h2 tabindex="-1" autofocus>"How it works"</h2>
      <p>
        "You lay lanes, cottages and empty storefronts. What's sold, and for how much, is up to the shopkeepers."
      </p>
      <Rules/>
      <details>
        <summary>"Keyboard"</summary>
        <p>"On the map, the arrow keys move and Enter uses the tool."</p>
        <shortcuts.Sheet commands={commands.all}/>
      </details>
      <footer><button class="primary" on.click={@is_open = false}>"Got it"</button></footer>
    </dialog.Dialog>
  }
}

view Rules() {
  <ul>
    <li>
      <b>"Households"</b>
      " buy from each trade once a day, wherever the price plus the walk is lowest. Each square of lane costs a coin. The pedlar comes to the door, but he's dear."
    </li>
    <li>
      <b>"A shop opens"</b>
      " only if the customers that it wins would cover its rent. Trades that the town lacks get the first pick, and any spare storefront tempts a rival."
    </li>
    <li>
      <b>"Prices"</b>
      " move by one coin a day at most, and never from a price that pays the rent to one that doesn't. A shop closes if it misses its rent {fatal_misses} times in {days_remembered} days."
    </li>
    <li>
      <b>"A shop moves"</b>
      " to an empty storefront where it would pay the rent and take at least a fifth more, if it has been in place for {days_to_settle} days. It keeps its name."
    </li>
    <li>
      <b>"A buyout"</b>
      " comes when a trade that the town lacks has had the customers, but no storefront, for {days_to_bid} days in a row. The shop in its way moves if it can pay the rent elsewhere. If it can't, it sells up, so long as another of its trade would pay the rent. Otherwise it refuses."
    </li>
    <li>
      <b>"At a new corner,"</b>
      " a shop asks its present price, a coin less or a coin more, whichever would take most. It weighs every empty storefront at all three, in a buyout too, but its price never changes by two coins in a day."
    </li>
    <li>
      <b>"One event a day:"</b>
      " a missing trade opens, or else there's a buyout, or else a move, or else a rival opens. A storefront that a shop leaves stays empty until the next day."
    </li>
    <li>
      <b>"Colors"</b>
      " show who shops where, for the trade that you pick along the top. If it has no shop yet, you see the best one that it could have."
    </li>
    <li>
      <b>"A trade is sustained"</b>
      " when it has paid its rent {days_to_sustain} days in a row, and each new one brings settlers. Sustain all eight at once to become a market town."
    </li>
  </ul>
}
