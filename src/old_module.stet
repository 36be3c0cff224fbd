// The railway's C module, in legacy/. old_module.c answers the port by calling it.
import ./hour { Minute }
import ./network { Network }
import ./timetable { Times, follows_starts, wait_aboard }

pub port OldModule {
  // The minute at which each line starts, when the busiest is placed first and none is revisited.
  // `from_zero` has the times as they'd be if every line started at minute 0.
  place(network: Network, from_zero: [Times]) readonly -> List<Minute>
    require from_zero.size == network.calls.size

  // Passenger minutes an hour, spent waiting for an onward train.
  transfer_wait(network: Network, times: [Times]) readonly -> Int
    require times.size == network.calls.size

  // How many pairs of opposing trains meet on single track.
  conflicts(network: Network, times: [Times]) readonly -> Int
    require times.size == network.calls.size
}

// The old timetable. It may have conflicts, and takes no care of protected connections.
pub fn old_times(network: Network) -> List<Times> {
  // C is asked once, about this network, and each line starts when it says.
  claim OldModule.place.calls.size == 1
  claim any OldModule.place(asked, from_zero) returned starts {
    asked == network
      and follows_starts(network, network.lines.map(_ => 0), from_zero)
      and follows_starts(network, starts, result)
  }

  claim wait_aboard(network, result) == 0

  from_zero = timetable.from_starts(network, List<Minute>.filled(network.lines.size, 0))
  starts = OldModule.place(network, from_zero)
  times = timetable.from_starts(network, starts)
  proof timetable.no_wait_aboard(network, starts, times)
  times
}
