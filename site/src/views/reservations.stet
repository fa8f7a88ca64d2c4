// The screen that says how many machines of each size to reserve, and why.
import widgets/tabs
import ../rules/advice { advice }
import ../rules/budget { Budget }
import ../rules/money { Rate, in_dollars }
import ../rules/plan { Plan }
import ../rules/reserve { Price }
import ../rules/system { MachineSize }
import ../state/store
import ./cost_curve { CostCurve }
import ./demand_chart { DemandChart }

pub view Reservations(budget: Budget) {
  var size = MachineSize.all.max_by(each => budget.pool(each).reserved) else MachineSize.two_core

  <div class="reservations">
    <tabs.Tabs
      id="sizes"
      class="sizes"
      aria-label="Machine sizes"
      is_vertical={true}
      items={MachineSize.all}
      selected={@size}
      on.select={@size = value}
    >
      view label(each) {
        pool = budget.pool(each)
        <span class="size">
          <b>{each.label}</b>" "
          <span class="badge" class.primary={pool.reserved > 0}>"Reserve {pool.reserved}"</span>" "
          <small>"Peak of {pool.peak()} · {in_dollars(pool.cents)}"</small>
        </span>
      }
    </tabs.Tabs>
    <tabs.Panel id="sizes" class="size-panel">
      <PoolDetails key={@size} budget={budget} size={@size}/>
    </tabs.Panel>
  </div>
}

view PoolDetails(budget: Budget, size: MachineSize) {
  var tried: Size? = none

  pool = budget.pool(size)
  shown = @tried else pool.reserved

  <section class="panel pool">
    <header>
      <hgroup>
        <h2>"Reserve {pool.reserved} × {size.label}"</h2>
        <p class="advice">{advice(pool)}</p>
      </hgroup>
      <Prices size={size} price={pool.price}/>
    </header>
    if pool.peak() > 0 {
      <h3>"Machines that are on through the week"</h3>
      <DemandChart pool={pool} systems={budget.plan.systems} reserved={shown}/>
      <h3>"The week's cost for each number of reservations"</h3>
      <CostCurve
        pool={pool}
        tried={shown}
        on.try_count={@tried = if value == pool.reserved { none } else { value }}
      />
    }
  </section>
}

view Prices(size: MachineSize, price: Price) {
  <div class="prices">
    <label>
      "On demand, $ an hour"
      <input inputmode="decimal" value={price.on_demand} on.change={save_on_demand(size, value)}/>
    </label>
    <label>
      "Reserved, $ an hour"
      <input inputmode="decimal" value={price.reserved} on.change={save_reserved(size, value)}/>
    </label>
    if price == Plan().price(size) {
      <small class="muted">"These are sample prices, so enter your provider's."</small>
    }
  </div>
}

// The other rate comes from the saved plan, since another tab may have just changed it.
fn save_on_demand(size: MachineSize, on_demand: Rate) {
  store.change(plan => plan.set_price(size, Price { ..plan.price(size), on_demand }))
}

fn save_reserved(size: MachineSize, reserved: Rate) {
  store.change(plan => plan.set_price(size, Price { ..plan.price(size), reserved }))
}
