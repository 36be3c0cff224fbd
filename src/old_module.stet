// The railway's C module, in legacy/. old_module.c answers the port by calling it.
import ./hour { Minute }
import ./network { Network }
import ./old_timetable { follows_starts, is_todays }
import ./timetable { Times, has_no_stretch }

pub port OldModule {
  // The minute at which each new line starts, when the busiest is placed first and none is
  // revisited. `todays_times` has today's lines as they run, and each new line from minute 0.
  place(network: Network, todays_times: [Times]) readonly -> List<Minute>
    require todays_times.size == network.calls.size

  // Passenger minutes an hour, spent waiting for an onward train.
  transfer_wait(network: Network, times: [Times]) readonly -> Int
    require times.size == network.calls.size

  // How many pairs of opposing trains meet on single track.
  conflicts(network: Network, times: [Times]) readonly -> Int
    require times.size == network.calls.size
}

// The old timetable, which has today's lines as they run, and the new ones placed around them. It
// may have conflicts, and takes no care of protected connections or windows.
pub fn old_times(network: Network) -> List<Times> {
  // C is asked once, about this network, and each new line starts when it says.
  claim OldModule.place.calls.size == 1
  claim any OldModule.place(asked, todays_times) returned starts {
    asked == network
      and follows_starts(network, network.lines.map(_ => 0), todays_times)
      and follows_starts(network, starts, result)
  }

  claim if network.calls.all(call => call.today is none) { has_no_stretch(network, result) }

  // Whatever C says, it can't move a line that runs today.
  claim every today: List<Times> {
    if is_todays(network, today) { result == today }
  }

  starts = OldModule.place(network, old_timetable.todays_times(network))
  times = old_timetable.from_starts(network, starts)
  prove every today: List<Times> {
    if is_todays(network, today) { times == today }
  } by {
    if is_todays(network, today) {
      old_timetable.follows_today(network, starts, times, today, times.size)
    }
  }

  times
}
