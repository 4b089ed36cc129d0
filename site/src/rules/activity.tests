import ./helpers { flight, pass, ramp_with }
import ./turn { Flight }

fn cleaning_at(minute: Int, cleaners_at: Int) -> Activity {
  var ramp = ramp_with([Flight { ..flight(4, 20), cleaners_at }])
  pass(edit ramp, minute)
  activity(ramp, 0, :clean)
}

// The aircraft comes at minute 4, and the catering takes 2.
test cleaning_at {
  3, 0 => :waiting(:late_arrival)
  3, 4 => :waiting(:late_arrival)
  4, 4 => :working
  3, 5 => :waiting(:late_cleaners)
  4, 5 => :waiting(:late_cleaners)
  5, 5 => :behind(:cater)
  6, 5 => :working
  9, 5 => :done
}

test "late cleaners are never blamed for another crew's wait" {
  ramp = ramp_with([Flight { ..flight(4, 20), cleaners_at: 9 }])
  expect Task.all.filter(task => activity(ramp, 0, task) != :waiting(:late_arrival)) == [:clean]
}

test "a vehicle on its way is blamed first, then an idle one, and then a broken one" {
  var ramp = ramp_with([flight(0, 20)])
  ramp.send(:fueler_1, 1)
  ramp.send(:fueler_2, 2)
  expect activity(ramp, 0, :fuel) == :waiting(:all_busy(:fuel_truck))
  ramp.break_down(:fueler_1, 5)
  expect activity(ramp, 0, :fuel) == :waiting(:breakdown(:fueler_1))
  ramp.release(:fueler_2)
  expect activity(ramp, 0, :fuel) == :waiting(:not_sent(:fueler_2))
  ramp.send(:fueler_2, 0)
  expect activity(ramp, 0, :fuel) == :waiting(:driving(:fueler_2))
}
