import random
import ./model { Model, quiet_time, random_scenario }
import ./scenario { parse }

// When a driver who reaches the bridge at `time` gets across. It's to be open from 60 to 120.
fn crossing(later_orders: Str, time: Int) -> Int {
  day = "bridge Lock A B 1s 1s\ndestination B\n0:00 announce Lock barge 0:01 0:02\n"
  real_bridges(parse(day + later_orders))[0].schedule.next_gap(time).first
}

test crossing {
  "", 59                                 => 59
  "", 60                                 => 120
  "0:02 extend Lock barge 0:03", 60      => 180
  "0:02 announce Lock tug 0:02 0:04", 60 => 240
  "0:00:30 cancel Lock barge", 60        => 60
  "0:01 cancel Lock barge", 60           => 60
  "0:01:30 cancel Lock barge", 60        => 90
  "0:02 extend Lock barge 0:03\n0:02 cancel Lock barge", 60 => 120
  "0:00 announce Lock tug 0:01:20 0:01:40\n0:01:30 cancel Lock barge", 60 => 100
}

test crossing {
  "0:00:30 shorten Lock barge 0:01:10", 60                                         => 70
  "0:01:30 shorten Lock barge 0:01:30", 60                                         => 90
  "0:01:10 shorten Lock barge 0:01:30\n0:01:30 extend Lock barge 0:01:40", 60      => 100
  "0:01:10 shorten Lock barge 0:01:30\n0:01:20 cancel Lock barge", 60              => 80
  "0:00 announce Lock tug 0:01:20 0:01:40\n0:01:30 shorten Lock barge 0:01:30", 60 => 100
}

test "in each second, a bridge really does what it then plans to" (seed: u32) {
  var rng = random.new(seed)
  scenario = random_scenario(edit rng)
  bridges = real_bridges(scenario)
  for now in 0..quiet_time {
    plans = Model.new(scenario, now)
    for number, bridge in bridges {
      expect (bridge.schedule.next_gap(now).first > now) == plans.is_open(number, now)
    }
  }
}
