import icons { Icon }
import ./rules/budget { Budget }
import ./state/painting
import ./state/store
import ./views/board { Board }
import ./views/editor { Editor }
import ./views/summary { Summary }

live budget = Budget(painting.shown_plan)

view Page() {
  <div class="page">
    <header>
      <h1><Icon name={icons.server}/>"Server Hours Budget"</h1>
    </header>
    <main>
      <Summary budget={@budget}/>
      <div class="hours">
        <Board budget={@budget}/>
        if @budget.plan.systems.get(store.open_at) is some(system) {
          <Editor key={system.id} budget={@budget} at={store.open_at}/>
        }
      </div>
    </main>
  </div>
}
