// The report's tables of costs.
import extra/data_table
import ../rules/budget { Budget }
import ../rules/money { in_dollars }
import ../rules/statement {
  recharge_rows, size_costs, size_rates, system_costs, team_costs, team_totals,
}
import ../rules/unused { describe_unused }
import ./cost_table { CostTable, dollars, hours, name, picture, plain, price }

pub view TeamCosts(budget: Budget) {
  live has_recharging = budget.plan.has_recharging()
  live columns = [
    name("team", "Team"),
    picture("Part of the total"),
    plain("systems", "Systems"),
    dollars("own_cents", "Its own systems").only_if(@has_recharging),
    dollars("charged_cents", "Other teams charge it").only_if(@has_recharging),
    dollars("passed_on_cents", "It charges them").only_if(@has_recharging),
    dollars("net_cents", "Share"),
  ]
  live rows = team_costs(budget)
  live totals = team_totals(@rows)

  <section class="panel teams">
    <hgroup>
      <h2>"Each team's share"</h2>
      <p>
        "Each machine size's bill is shared by the machine-hours that were used."
        if @has_recharging { " The charges leave out recharges within a team." }
        if budget.pools.any(pool => pool.unused_cents > 0) {
          " {describe_unused(budget.plan.systems)}"
        }
      </p>
    </hgroup>
    <CostTable
      label="Teams"
      columns={@columns}
      rows={@rows}
      id_of={row => row.team}
      totals={
        if @has_recharging {
          data_table.Row { id: "", label: @totals.team, record: @totals }
        } else {
          none
        }
      }
      empty="No team has a system yet."
    >
      view picture(row) {
        <progress
          aria-label="{row.team}'s part"
          value={row.net_cents}
          max={max(budget.cents, 1)}
        ></progress>
      }
    </CostTable>
    <NoPayer cents={budget.no_payer_cents}/>
    if not @has_recharging { <Total cents={budget.cents}/> }
  </section>
}

pub view Recharges(budget: Budget) {
  live columns = [
    name("from", "System"),
    name("from_team", "Its team"),
    name("to", "Cause"),
    name("to_team", "Cause's team"),
    hours("slots", "Hours caused"),
    hours("sole_slots", "Hours as the only cause"),
    dollars("cents", "Amount"),
  ]

  <section class="panel recharges">
    <hgroup>
      <h2>"Recharges"</h2>
      <p>"Each system charges its supporting hours to their causes, which share them equally."</p>
    </hgroup>
    <CostTable
      label="Recharges"
      columns={@columns}
      rows={recharge_rows(budget)}
      id_of={row => row.id}
      empty="There are no recharges, since no system that recharges has any supporting hours."
    />
  </section>
}

pub view SizeCosts(budget: Budget) {
  live holds_any = budget.plan.holds_any()
  live columns = [
    plain("size", "Size"),
    plain("held", "Held").only_if(@holds_any),
    plain("more", if @holds_any { "Reserve more" } else { "Reserve" }),
    dollars("reserved_cents", "Reservations"),
    dollars("on_demand_cents", "On demand"),
    dollars("cents", "Cost"),
  ]

  <section class="panel machines">
    <hgroup>
      <h2>"What to reserve"</h2>
      <p>
        "Reserved machines are billed around the clock, and the rest while they're on."
        if @holds_any { " The costs include those that are already held." }
      </p>
    </hgroup>
    <CostTable
      label="Machine sizes"
      columns={@columns}
      rows={size_costs(budget)}
      id_of={row => row.size}
      is_short={true}
    />
    <Total cents={budget.cents}/>
  </section>
}

pub view HourlyPrices(budget: Budget) {
  live columns = [
    plain("size", "Size"),
    price("on_demand", "On demand", marked_by: "marks_on_demand"),
    price("reserved", "Reserved", marked_by: "marks_reserved"),
  ]

  <section class="panel rates">
    <hgroup>
      <h2>"Hourly prices"</h2>
      <p>"What one machine of each size costs for an hour."</p>
    </hgroup>
    <CostTable
      label="Hourly prices of machines"
      columns={@columns}
      rows={size_rates(budget)}
      id_of={row => row.size}
      is_short={true}
    />
  </section>
}

pub view SystemCosts(budget: Budget) {
  live columns = [
    name("name", "System"),
    name("team", "Team"),
    hours("painted_slots", "Hours painted"),
    hours("added_slots", "Hours added"),
    hours("off_slots", "Hours off"),
    dollars("own_cents", "Cost"),
    dollars("net_cents", "After recharges").only_if(budget.plan.has_recharging()),
  ]

  <section class="panel systems">
    <hgroup>
      <h2>"Each system's week"</h2>
      <p>"The added hours are for starting up, and for supporting other systems."</p>
    </hgroup>
    <CostTable
      label="Systems"
      columns={@columns}
      rows={system_costs(budget)}
      id_of={row => "{row.id}"}
      empty="There are no systems yet."
    />
    <NoPayer cents={budget.no_payer_cents}/>
    <Total cents={budget.cents}/>
  </section>
}

view NoPayer(cents: Int) {
  if cents > 0 {
    <p class="no-payer">
      "Held machines, with no system to pay for them " <span>{in_dollars(cents)}</span>
    </p>
  }
}

view Total(cents: Int) {
  <p class="total">"Total for a week " <span>{in_dollars(cents)}</span></p>
}
