// Why a planned table runs the job that's due first, and so each duty's jobs in their order.
part of planner

proof fn table_runs_due_first(
  duties: [Duty],
  network: Network,
  poured: Flow,
  plan: Table,
  starts: [Int],
) {
  require network.is_for(duties), is_table_of(network, poured, plan, starts)
  claim urgency.runs_due_first(duties, network.order, plan)

  prove every i, running in plan.entries {
    every j, other in plan.entries {
      every frame in running.first..=running.last {
        every laps in 0..=1 {
          if urgency.runs_later(plan, i, frame, j, laps)
              and urgency.release_of(duties, plan, other) + laps * plan.cycle
                <= frame * plan.frame {
            is_as_urgent(duties, network.order, plan, running, other, laps)
          }
        }
      }
    }
  } by {
    waiting_is_less_urgent(duties, network, poured, plan, starts, i, frame, j, laps)
  }
}

spec fn is_as_urgent(
  duties: [Duty],
  order: [Size],
  plan: Table,
  running: Entry,
  other: Entry,
  laps: Int,
) -> Bool {
  (urgency.deadline_of(duties, plan, running), index_in(order, running.duty))
    <= (urgency.deadline_of(duties, plan, other) + laps * plan.cycle, index_in(order, other.duty))
}

proof fn waiting_is_less_urgent(
  duties: [Duty],
  network: Network,
  poured: Flow,
  plan: Table,
  starts: [Int],
  i: Int,
  frame: Int,
  j: Int,
  laps: Int,
) {
  require network.is_for(duties), is_table_of(network, poured, plan, starts)
  require 0 <= i < plan.entries.size, 0 <= j < plan.entries.size, 0 <= laps <= 1
  require plan.entries[i].first <= frame <= plan.entries[i].last,
    urgency.runs_later(plan, i, frame, j, laps)
  require urgency.release_of(duties, plan, plan.entries[j]) + laps * plan.cycle
    <= frame * plan.frame
  claim is_as_urgent(duties, network.order, plan, plan.entries[i], plan.entries[j], laps)

  unfold lays_out(network, poured, plan.entries, starts, network.cycle)
  (running, other, model) = (plan.entries[i], plan.entries[j], poured.model)
  (owner, p) = (model.owner(starts[i]), model.owner(starts[j]))
  prove is_slice(network, poured, running, starts[i])
    and is_slice(network, poured, other, starts[j])
  prove flow.is_part_of(duties, plan.cycle, network.parts[owner])
  prove flow.is_part_of(duties, plan.cycle, network.parts[p])

  // At the last tick of the running entry, the other's window is open.
  tick = end_of(running, starts[i]) - 1
  prove model.owner(tick) == owner
  prove frame * plan.frame <= tick

  flow.opens_by(network.parts[p].release + laps * plan.cycle, plan.frame, frame * plan.frame)
  if laps == 1 {
    flow.edges_move_with_cycle(network.parts[p].release, plan.frame, plan.cycle)
    flow.carried_was_not_passed_over(network, plan.frame, model, p, tick)
  } else if i < j {
    ticks.is_never_passed_over(model, p, tick, starts[j])
    unfold flow.is_by_urgency(network.parts, network.order)
  }
}

// An earlier job of the same duty has been released, and is due sooner.
proof fn due_first_keeps_job_order(duties: [Duty], order: [Size], plan: Table) {
  require validity.is_valid(duties, plan), urgency.runs_due_first(duties, order, plan)
  claim urgency.keeps_job_order(duties, plan)
}
