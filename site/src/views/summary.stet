// The week's cost, and how it comes down from that of leaving everything on.
import ../rules/budget { Budget }
import ../rules/money { in_dollars }
import ../rules/statement { rests_on_samples }

const weeks_in_year = 52

const sample_warning =
  "This rests on prices that are the same as the sample. The samples are made up."

// Only the report warns, since a line that came and went during a stroke would move the grid.
pub view Summary(budget: Budget, is_report: Bool) {
  live always_on = budget.always_on_cents()
  live unreserved = budget.unreserved_cents()
  live by_schedule = @always_on - @unreserved
  live by_reserving = @unreserved - budget.cents

  <section class="summary" aria-label="Summary">
    <dl>
      <Figure
        tone="paid"
        label="Cost for a week"
        cents={budget.cents}
        warning={if is_report and rests_on_samples(budget) { sample_warning } else { "" }}
      >
        "{in_dollars(budget.cents * weeks_in_year)} for {weeks_in_year} weeks"
      </Figure>
      <Figure tone="reserving" label="Saved by reserving" cents={@by_reserving}>
        "{budget.pools.sum(pool => pool.reserved).with_noun("machine", "machines")} reserved"
      </Figure>
      <Figure tone="scheduling" label="Saved by the schedule" cents={@by_schedule}>
        "Switching off and running small"
      </Figure>
      <Figure tone="whole" label="If it were all left on" cents={@always_on}>
        "At full size, with nothing reserved"
      </Figure>
    </dl>
    <div class="bar" aria-hidden="true">
      <span class="paid" style.flex-grow="{budget.cents}"></span>
      // Reserving can lose money, if held machines are spare.
      <span class="reserving" style.flex-grow="{max(@by_reserving, 0)}"></span>
      // The schedule can lose money, if a system's small machines cost more than its full ones.
      <span class="scheduling" style.flex-grow="{max(@by_schedule, 0)}"></span>
    </div>
  </section>
}

view Figure(tone: Literal, label: Str, cents: Int, warning: Str = "", children: view()) {
  <div class={tone}>
    <dt><span class="swatch"></span>{label}</dt>
    <dd class="amount">{in_dollars(cents)}</dd>
    <dd class="note">children()</dd>
    if not warning.is_empty() { <dd class="caution warning">{warning}</dd> }
  </div>
}
