import icons { Icon }
import ./rules/budget { Budget }
import ./state/store
import ./views/board { Board }
import ./views/summary { Summary }

live budget = Budget(store.plan)

view Page() {
  <div class="page">
    <header>
      <h1><Icon name={icons.server}/>"Server Hours Budget"</h1>
    </header>
    <main>
      <Summary budget={@budget}/>
      <div class="hours"><Board budget={@budget}/></div>
    </main>
  </div>
}
