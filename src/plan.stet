// Decides between the old timetable and the search's proposal.
import ./moves { MoveCost, moved_count }
import ./network { Network }
import ./old_module { OldModule }
import ./old_timetable
import ./search { Effort }
import ./timetable { Times, Timetable, Wait, is_valid, total_wait, wait_changing }

pub type Plan {
  pub readonly old_times: List<Times>,
  pub readonly chosen: Timetable,
  pub readonly move_cost: MoveCost,
}
  // Passengers never wait longer in total than under a valid old timetable.
  claim if is_valid(@chosen.network, @old_times) {
    total_wait(@chosen.network, @chosen.times) <= total_wait(@chosen.network, @old_times)
  }
  // A valid old timetable is only replaced by one that saves more wait than its moves cost.
  claim if is_valid(@chosen.network, @old_times) and @chosen.times != @old_times {
    total_wait(@chosen.network, @old_times) - total_wait(@chosen.network, @chosen.times)
      > @move_cost * moved_count(@chosen.network, @old_times, @chosen.times)
  }

pub type Refusal = none_found(closest: List<Times>) | old_module_disagrees

pub fn Plan.new(network: Network, effort: Effort, move_cost: MoveCost = 0) -> Plan {
  claim if succeeds {
    result.chosen.network == network and result.move_cost == move_cost
  }

  // The limit on the wait is set by the C module's timetable, and no other.
  claim old_module.old_times.calls.size == 1
  claim if succeeds {
    any old_module.old_times(asked) returned times {
      asked == network and times == result.old_times
    }
  }

  // The wait at changes alone can only rise if the old timetable has a stretched stop.
  claim if succeeds and is_valid(network, result.old_times) {
    wait_changing(network, result.chosen.times) <= wait_changing(network, result.old_times)
      or not timetable.has_no_stretch(network, result.old_times)
  }

  // A valid old timetable always gives an answer, unless C disagrees about that answer.
  claim if fails :none_found(_) {
    any old_module.old_times(asked) returned times {
      asked == network and not is_valid(network, times)
    }
  }

  // So does a valid timetable that runs today, and nobody is offered one with more waiting.
  claim every today: List<Times> {
    if old_timetable.is_todays(network, today) and is_valid(network, today) {
      if succeeds {
        total_wait(network, result.chosen.times) <= total_wait(network, today)
      } else {
        fails :old_module_disagrees
      }
    }
  }

  claim (fails :old_module_disagrees) == (old_module_agrees returned false)
  claim if succeeds {
    any old_module_agrees(asked) returned true { asked == result.chosen }
  }

  old_times = old_module.old_times(network)
  proposed = search.improve(network, old_times, effort, move_cost)
  plan = choose(network, old_times, proposed, move_cost) else fail Refusal.none_found(proposed)
  if not old_module_agrees(plan.chosen) { fail Refusal.old_module_disagrees }
  proof timetable.no_wait_aboard(network, old_times)
  proof timetable.wait_aboard_is_not_negative(network, plan.chosen.times)
  plan
}

// A valid old timetable stays unless the proposal is better, so that nothing changes for nothing.
fn choose(network: Network, old_times: [Times], proposed: [Times], move_cost: MoveCost) -> Plan? {
  claim (result is not none) == (is_valid(network, old_times) or is_valid(network, proposed))
  claim if result is some(plan) {
    plan.chosen.network == network and plan.old_times == old_times and plan.move_cost == move_cost
  }

  proposal = Timetable.checked(network, proposed)
  is_better =
    moves.cost(network, old_times, proposed, move_cost) < Wait.of(network, old_times).total()
  if Timetable.checked(network, old_times) is some(kept) and (proposal is none or not is_better) {
    return Plan { old_times, chosen: kept, move_cost }
  }

  Plan { old_times, chosen: try proposal, move_cost }
}

// Only placement is replaced, so the C module still scores and checks every timetable.
fn old_module_agrees(chosen: Timetable) -> Bool {
  claim result
    == (OldModule.conflicts(chosen.network, chosen.times) returned 0
      and any OldModule.transfer_wait(network, times) returned minutes {
        network == chosen.network
          and times == chosen.times
          and minutes == wait_changing(network, times)
      })

  wait = Wait.of(chosen.network, chosen.times)
  OldModule.conflicts(chosen.network, chosen.times) == 0
    and OldModule.transfer_wait(chosen.network, chosen.times) == wait.changing
}
