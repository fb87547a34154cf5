import ./measures { Distance }

fn distance_of(shape: Shape, lane: Size) -> Int {
  match shape {
    :short(bits) => bits - lane
    :pairs(a, b) => 8 * ((if lane < 2 { a } else { b }) - lane % 2 * row_bytes)
    :lags(lags) => 8 * lags[lane]
  }
}

fn check_lanes(plan: Plan) {
  arrangement = Arrangement.new(plan)
  expect arrangement.shares.size == plan.measures.size
  for index, share in arrangement.shares {
    distance = plan.measures[index].distance()
    match share.seat {
      :alone => continue
      :near(group, lane) => {
        shape = arrangement.near[group]
        expect distance_of(shape, lane) == distance
        expect share.delay == if shape is :short(_) { lane } else { 0 }
      }
      :far(group, lane) => {
        expect 8 * arrangement.far[group][lane] == distance and share.delay == 0
      }
    }

    expect arrangement.shares.count(other => other.seat == share.seat) == 1
  }

  expect arrangement.near.last() is some(:lags([_, _, _, 0]))
}

test "the standard measures leave only two lanes spare" {
  plan = Plan.new(each(8, 16, 32, 64))
  arrangement = Arrangement.new(plan)
  check_lanes(plan)

  expect arrangement.shares.all(share => share.seat is not :alone)
  groups = arrangement.near.size + arrangement.far.size
  expect plan.width < 32 or 4 * groups == plan.measures.size + 2
}

test "a grouped measure has one lane, which is at its distance" (steps: List<u8>, unit: u8) {
  // These are in no order and may repeat, and many are a row apart.
  distances = steps.filter_map(step => Distance.of((Int(step) % 16) << (unit % 10)))
  check_lanes(Plan { width: 32, measures: distances.map(distance => :agreement(distance)) })
}
