import icons { Icon }
import widgets/toasts
import widgets/tooltips
import ./rules/budget { Budget }
import ./state/keys
import ./state/painting
import ./views/hours { Hours }
import ./views/summary { Summary }
import ./views/toolbar { Toolbar }

live budget = Budget(painting.shown_plan)

view Page() {
  <div class="page" on.keydown={keys.press(event)}>
    <header>
      <h1><Icon name={icons.server}/>"Server Hours Budget"</h1>
      <Toolbar/>
    </header>
    <main>
      <Summary budget={@budget}/>
      <Hours budget={@budget}/>
    </main>
    <toasts.ToastList/>
    <tooltips.Tooltips/>
  </div>
}
