// The screen to print.
import icons { Icon }
import ../rules/budget { Budget }
import ./costs { HourlyPrices, Recharges, SizeCosts, SystemCosts, TeamCosts }
import ./start_times { StartTimes }

pub view Report(budget: Budget) {
  has_recharging = budget.plan.has_recharging()

  <div class="report" class.recharging={has_recharging} class.holding={budget.plan.holds_any()}>
    <div class="row buttons">
      <button class="primary" on.click={Window.print()}><Icon name={icons.printer}/>"Print"</button>
    </div>
    <div class="overview">
      <TeamCosts budget={budget}/>
      if has_recharging { <Recharges budget={budget}/> }
      <SizeCosts budget={budget}/>
    </div>
    <HourlyPrices budget={budget}/>
    <SystemCosts budget={budget}/>
    <StartTimes budget={budget}/>
  </div>
}
