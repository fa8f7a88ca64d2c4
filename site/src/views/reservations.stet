// The screen that says how many machines of each size to reserve, and why.
import browser
import widgets/tabs
import widgets/toasts
import ../rules/advice { advice, describe_spare }
import ../rules/budget { Budget }
import ../rules/money { Rate, in_dollars, read_rate, write_rate }
import ../rules/plan { sample_prices }
import ../rules/reserve { Held, Price, read_held }
import ../rules/system { MachineSize }
import ../rules/unused { describe_unused }
import ../state/store
import ./cost_curve { CostCurve }
import ./demand_chart { DemandChart }

pub view Reservations(budget: Budget) {
  var size = MachineSize.all.max_by(each => budget.pool(each).reserved) else MachineSize.two_core

  <div class="reservations">
    <tabs.Tabs
      id="sizes"
      class="sizes"
      aria-label="Machine sizes"
      is_vertical={true}
      items={MachineSize.all}
      selected={@size}
      on.select={@size = value}
    >
      view label(each) {
        pool = budget.pool(each)
        <span class="size">
          <b>{each.label}</b>" "
          <span class="badge" class.primary={pool.more() > 0}>
            "Reserve {pool.more()}"
            if budget.plan.holds_any() { " more" }
          </span>" "
          <small>
            if budget.plan.holds_any() { "{pool.held} held · " }
            "Peak of {pool.peak()} · {in_dollars(pool.cents)}"
          </small>
        </span>
      }
    </tabs.Tabs>
    <tabs.Panel id="sizes" class="size-panel">
      <PoolDetails key={@size} budget={budget} size={@size}/>
    </tabs.Panel>
  </div>
}

view PoolDetails(budget: Budget, size: MachineSize) {
  var tried: Size? = none

  pool = budget.pool(size)

  // The number held may have gone past the one that was tried.
  shown = if @tried is some(count) and count >= pool.held { count } else { pool.reserved }

  <section class="panel pool">
    <header>
      <hgroup>
        if pool.held > 0 {
          <h2>"{pool.held} × {size.label} held, so reserve {pool.more()} more"</h2>
        } else {
          <h2>"Reserve {pool.more()} × {size.label}"</h2>
        }
        <p class="advice">{advice(pool)}</p>
      </hgroup>
      <Prices size={size} price={pool.price} held={pool.held}/>
    </header>
    if pool.held > 0 {
      <p class="spare">
        <b>{describe_spare(pool)}</b>
        if pool.unused_cents > 0 { " {describe_unused(budget.plan.systems)}" }
      </p>
    }
    if pool.peak() > 0 {
      <h3>"Machines that are on through the week"</h3>
      <DemandChart pool={pool} systems={budget.plan.systems} reserved={shown}/>
      <h3>
        "The week's cost for each number of reservations"
        if pool.held > 0 { ", counting the {pool.held} held" }
      </h3>
      <CostCurve
        pool={pool}
        tried={shown}
        on.try_count={@tried = if value == pool.reserved { none } else { value }}
      />
    }
  </section>
}

view Prices(size: MachineSize, price: Price, held: Held) {
  sample = sample_prices[Int(size)]

  <div class="prices">
    <RateField
      kind="On demand"
      rate={price.on_demand}
      sample={sample.on_demand}
      on.enter={save_on_demand(size, value)}
    />
    <RateField
      kind="Reserved"
      rate={price.reserved}
      sample={sample.reserved}
      on.enter={save_reserved(size, value)}
    />
    <HeldField held={held} on.enter={save_held(size, value)}/>
    if price.on_demand == sample.on_demand or price.reserved == sample.reserved {
      <small class="muted">"The samples are made up, so enter your provider's."</small>
    }
  </div>
}

const price_refusal = "That price wasn't changed. Enter a number from 0 to 1,000 with up to six decimals, such as 0.067006."
const held_refusal = "The number held wasn't changed. Enter a whole number from 0 to 9,999."

view RateField(kind: Str, rate: Rate, sample: Rate, on.enter: Rate) {
  <div class="rate">
    <NumberField
      label="{kind}, $ an hour"
      inputmode="decimal"
      shown={write_rate(rate)}
      read={read_rate}
      refusal={price_refusal}
      on.enter={on.enter(value)}
    />
    if rate == sample { <small class="badge warning">"same as the sample"</small> }
  </div>
}

view HeldField(held: Held, on.enter: Held) {
  <div>
    <NumberField
      label="Already held"
      inputmode="numeric"
      shown="{held}"
      read={read_held}
      refusal={held_refusal}
      on.enter={on.enter(value)}
    />
  </div>
}

// The field holds text, since one that held a number would refuse an entry without saying why, and
// would always show a Rate with six decimals.
view NumberField<T: Owned + Copy>(
  label: Str,
  shown: Str,
  read: fn(typed: Str, decimal_mark: Str) -> T?,
  refusal: Str,
  on.enter: T,
  ...input,
) {
  fn enter(typed: Str) {
    if read(typed, own_decimal_mark()) is some(entered) {
      on.enter(entered)
    } else {
      // A toast is still seen if the click that ended the entry also took this field away.
      toasts.show(refusal, kind: :error, duration: 10s)
    }
  }

  <label>{label}<input value={shown} on.change={enter(value)} .../></label>
}

// `locale.decimal_mark` would give that of the page's language, which is always English.
fn own_decimal_mark() -> Str {
  if NumberFormat(navigator.language).format(0.5).has(',') { "," } else { "." }
}

// The other rate comes from the saved plan, since another tab may have just changed it.
fn save_on_demand(size: MachineSize, on_demand: Rate) {
  store.change(plan => plan.set_price(size, Price { ..plan.price(size), on_demand }))
}

fn save_reserved(size: MachineSize, reserved: Rate) {
  store.change(plan => plan.set_price(size, Price { ..plan.price(size), reserved }))
}

fn save_held(size: MachineSize, count: Held) { store.change(plan => plan.set_held(size, count)) }
