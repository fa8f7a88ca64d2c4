// The screen to print.
import icons { Icon }
import ../rules/budget { Budget }
import ./costs { HourlyPrices, SizeCosts, SystemCosts, TeamCosts }
import ./start_times { StartTimes }

pub view Report(budget: Budget) {
  <div class="report">
    <div class="row buttons">
      <button class="primary" on.click={Window.print()}><Icon name={icons.printer}/>"Print"</button>
    </div>
    <div class="pair">
      <TeamCosts budget={budget}/>
      <SizeCosts budget={budget}/>
    </div>
    <HourlyPrices budget={budget}/>
    <SystemCosts budget={budget}/>
    <StartTimes budget={budget}/>
  </div>
}
