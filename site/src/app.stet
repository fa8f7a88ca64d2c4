import icons { Icon }
import widgets/tooltips
import ./rules/budget { Budget }
import ./state/keys
import ./state/painting
import ./state/store
import ./views/board { Board }
import ./views/editor { Editor }
import ./views/summary { Summary }
import ./views/toolbar { Toolbar }

live budget = Budget(painting.shown_plan)

view Page() {
  <div class="page" on.keydown={keys.press(event)}>
    <header>
      <h1><Icon name={icons.server}/>"Server Hours Budget"</h1>
      <Toolbar/>
    </header>
    <main>
      <Summary budget={@budget}/>
      <div class="hours">
        <Board budget={@budget}/>
        if @budget.plan.systems.get(store.open_at) is some(system) {
          <Editor key={system.id} budget={@budget} at={store.open_at}/>
        }
      </div>
    </main>
    <tooltips.Tooltips/>
  </div>
}
