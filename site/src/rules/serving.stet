// The machines that are paid for are enough to keep each system up. This counts those in the bill,
// and doesn't rely on what the schedule calls them. It's all proof, so none of it runs.
import ./budget { Budget }
import ./schedule { has_started }
import ./system { Machines }

// Whether the system has had these machines for the whole of its startup time.
spec fn is_up_on(budget: Budget, at: Size, machines: Machines, slot: Size) -> Bool {
  require at < budget.plan.systems.size and slot < 672

  every ago in 0..=budget.plan.systems[at].details.startup_minutes / 15 {
    budget.pools[Int(machines.size)].uses[at][(slot + 672 - ago) % 672] >= machines.count
  }
}

pub proof fn a_need_has_machines(budget: Budget, user: Size, needed: Size, slot: Size) {
  require user < budget.plan.systems.size and needed < budget.plan.systems.size and slot < 672
  require budget.plan.systems[user].needs.has(budget.plan.systems[needed].id)
  require any pool in budget.pools { pool.uses[user][slot] > 0 }

  spec details = budget.plan.systems[needed].details
  claim is_up_on(budget, needed, details.small, slot)
    or is_up_on(budget, needed, details.full, slot)

  prove budget.timelines[user].running[slot] != :off
  started_machines_are_billed(budget, needed, slot)
}

pub proof fn a_painted_hour_has_machines(budget: Budget, at: Size, slot: Size) {
  require at < budget.plan.systems.size and slot < 672

  spec system = budget.plan.systems[at]
  claim system.week[slot / 4] == :off
    or is_up_on(budget, at, system.details.full, slot)
    or (system.week[slot / 4] == :small and is_up_on(budget, at, system.details.small, slot))
}

proof fn started_machines_are_billed(budget: Budget, at: Size, slot: Size) {
  require at < budget.plan.systems.size and slot < 672

  spec system = budget.plan.systems[at]
  spec running = budget.timelines[at].running
  claim if has_started(system, running, slot, :small) {
    is_up_on(budget, at, system.details.small, slot)
  }

  claim if has_started(system, running, slot, :full) {
    is_up_on(budget, at, system.details.full, slot)
  }
}
