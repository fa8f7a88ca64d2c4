import icons { Icon }
import widgets/dialog
import widgets/tabs
import widgets/toasts
import widgets/tooltips
import ./state/double_clicks
import ./state/keys
import ./state/painting
import ./state/store
import ./views/hours { Hours }
import ./views/notice { PlanNotice }
import ./views/report { Report }
import ./views/reservations { Reservations }
import ./views/summary { Summary }
import ./views/toolbar { Toolbar }

table Screen   | label: Str {
  hours        | "Paint the hours"
  reservations | "Reserve machines"
  report       | "Costs and start times"
}

var screen = Screen.hours

// A stroke counts in every figure, so it mustn't outlast the grid that can finish or cancel it.
tested claim if painting.stroke is some(stroke) {
  @screen == :hours
    and store.plan.systems.get(store.open_at)?.id == stroke.system.id
    and store.plan.still_has(stroke.system)
}

view Page() {
  <div class="page" on.mount={double_clicks.listen()} on.keydown={keys.press(event)}>
    <header>
      <h1><Icon name={icons.server}/>"Server Hours Budget"</h1>
      <div class="notice"><PlanNotice/></div>
      <Toolbar/>
    </header>
    <main>
      <Summary budget={painting.budget} is_report={@screen == :report}/>
      <tabs.Tabs
        id="screens"
        class="screens"
        aria-label="Steps"
        items={Screen.all}
        selected={@screen}
        on.select={@screen = value}
      >
        view label(each) { {each.label} }
      </tabs.Tabs>
      <tabs.Panel id="screens" class="screen">
        match @screen {
          :hours => <Hours budget={painting.budget}/>
          :reservations => <Reservations budget={painting.budget}/>
          :report => <Report budget={painting.budget}/>
        }
      </tabs.Panel>
    </main>
    <dialog.ConfirmDialog/>
    <toasts.ToastList/>
    <tooltips.Tooltips/>
  </div>
}
