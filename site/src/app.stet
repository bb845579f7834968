import widgets/dialog
import widgets/toasts
import widgets/tooltips
import ./commands
import ./hand
import ./session
import ./stray
import ./views/advisor { Advisor }
import ./views/charter { Charter }
import ./views/footing { Footing }
import ./views/inspector { Inspector }
import ./views/market_panel { MarketPanel }
import ./views/masthead { Masthead }
import ./views/news { News }
import ./views/stage { Stage }
import ./views/toolbox { Toolbox }
import ./views/trade_strip { TradeStrip }

view Page() {
  <div
    class="page"
    on.mount={stray.listen()}
    on.keydown={commands.press_key(event)}
    on.pointerdown={hand.press_anywhere(event)}
  >
    <Masthead/>
    <TradeStrip/>
    <main>
      <Toolbox/>
      <Stage/>
      <aside>
        <Advisor/>
        <Inspector/>
        <MarketPanel/>
      </aside>
      <News/>
    </main>
    <Footing/>
    if session.is_celebrating { <Charter/> }
    <dialog.ConfirmDialog/>
    <toasts.ToastList/>
    <tooltips.Tooltips popup_class="tip"/>
  </div>
}
