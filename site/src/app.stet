import widgets/toasts
import widgets/tooltips
import ./views/map { TownMap }
import ./views/masthead { Masthead }
import ./views/toolbox { Toolbox }

view Page() {
  <div class="page">
    <Masthead/>
    <main>
      <Toolbox/>
      <TownMap/>
    </main>
    <toasts.ToastList/>
    <tooltips.Tooltips/>
  </div>
}
