import ./forecast { play_out }
import ./helpers { flight, ramp_with, without_sending_ahead }
import ./turn { Flight }

// Stand 0 has 8 minutes for 9 of work, and its aircraft is 4 late. Stand 5 has cleaners who are 7
// minutes too late, and a tug that's broken for 2 more.
test "each minute goes to its own kind of cause" {
  far_off = flight(100, 200)
  unclean = Flight { ..flight(0, 10), cleaners_at: 12 }
  var ramp = ramp_with([flight(41, 49), far_off, far_off, far_off, flight(150, 300), unclean])
  ramp.postpone(0, 4)
  ramp.break_down(:tug_1, 30)
  ramp.break_down(:tug_2, 17)
  expect shares(play_out(ramp)).map(share => (share.blame, share.minutes))
    == [(:late_cleaners, 7), (:late_arrival, 4), (:breakdown, 2), (:timetable, 1)]
}

// The flight at stand 1 needs 9 minutes and has 9. Nothing is sent for 3, and then its loader and
// its tug each take a minute to come.
test "idle vehicles and drives are told apart, and no delay has no causes" {
  var ramp = ramp_with([flight(100, 200), flight(0, 9)]), past = List<Ramp>()
  for _ in 0..3 {
    past.push(ramp)
    ramp = ramp.after_minute()
  }

  expect shares(past + without_sending_ahead(ramp)).map(share => (share.blame, share.minutes))
    == [(:not_sent, 3), (:driving, 2)]
  expect shares(play_out(ramp_with([]))) == []
}
