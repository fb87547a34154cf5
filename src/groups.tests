import ./measures { Distance }

fn distance_of(shape: Shape, lane: Size) -> Int {
  match shape {
    :short(bits) => bits - lane
    :pairs(a, b) => 8 * ((if lane < 2 { a } else { b }) - lane % 2 * row_bytes)
    :lags(lags) => 8 * lags[lane]
  }
}

fn check_lanes(plan: Plan) {
  arrangement = Arrangement.new(plan)
  var lanes = List.filled(plan.measures.size, 0)
  for group in arrangement.near {
    for lane, measure in group.measures {
      index = measure else continue
      lanes[index] += 1
      expect distance_of(group.shape, lane) == plan.measures[index].distance()
      expect arrangement.shares[index].delay == if group.shape is :short(_) { lane } else { 0 }
    }
  }

  for group in arrangement.far {
    for lane, measure in group.measures {
      index = measure else continue
      lanes[index] += 1
      expect 8 * group.lags[lane] == plan.measures[index].distance()
      expect arrangement.shares[index].delay == 0
    }
  }

  expect arrangement.near.last() is some(NearGroup { shape: :lags([_, _, _, 0]), .. })
  expect lanes == arrangement.shares.map(share => Int(share.is_grouped))
}

test "the standard measures leave only two lanes spare" {
  plan = Plan.new(each(8, 16, 32, 64))
  arrangement = Arrangement.new(plan)
  check_lanes(plan)

  expect arrangement.shares.all(share => share.is_grouped)
  groups = arrangement.near.size + arrangement.far.size
  expect plan.width < 32 or 4 * groups == plan.measures.size + 2
}

test "a grouped measure has one lane, which is at its distance" (steps: List<u8>, unit: u8) {
  // These are in no order and may repeat, and many are a row apart.
  distances = steps.filter_map(step => Distance.of((Int(step) % 16) << (unit % 10)))
  check_lanes(Plan { width: 32, measures: distances.map(distance => :agreement(distance)) })
}
