import widgets/tooltips
import ./views/map { TownMap }
import ./views/masthead { Masthead }

view Page() {
  <div class="page">
    <Masthead/>
    <main><TownMap/></main>
    <tooltips.Tooltips/>
  </div>
}
