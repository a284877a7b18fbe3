// Says what each lane of the vector code holds, in terms of direct.stet.
part of field

// What a call of `sample_in` was asked for.
spec data Query<n> { phases: Phases, first: Vec3<F32>, second: Vec3<F32> }

spec fn Query.point<n>(self, k: Int) -> Vec3<F32> {
  if k % n < lanes { @first } else { @second }
}

// The way from a lane's transducer to its point.
spec fn Sights.way<n>(self, set: Int, k: Int) -> Vec3<F32> {
  require 0 <= set <= 3 * n, 0 <= k < width

  vec3(@x[k], @y[row_in_board<n>(set, k)][k % side], @z[set / n % 2][k % side])
}

spec fn Sights.are_of<n>(self, first: Vec3<F32>, second: Vec3<F32>) -> Bool {
  every set in 0..2 * n {
    every k in 0..width {
      identical(
        @way(set, k),
        direct.path_from(transducer<n>(set, k), if k % n < lanes { first } else { second }),
      )
    }
  }
}

// These say that a stage holds this set.
spec fn Sights.has_path<n>(self, set: Int, path: sound.Path) -> Bool {
  0 <= set <= 3 * n and every k in 0..width {
    identical(path.off_axis_squared[k], direct.off_axis_squared(@way(set, k)))
      and identical(path.distance[k], direct.distance(@way(set, k)))
  }
}

spec fn Sights.has_span<n>(self, set: Int, span: Span) -> Bool {
  @has_path(set, span.path)
    and every k in 0..width { identical(span.inverse[k], 1.0 / span.path.distance[k]) }
}

spec fn Sights.has_ray<n>(self, set: Int, ray: Ray) -> Bool {
  0 <= set <= 3 * n and every k in 0..width { identical(ray.lane(k), direct.ray(@way(set, k))) }
}

spec fn Sights.has_directions<n>(self, set: Int, along: [Wide; 3]) -> Bool {
  0 <= set <= 3 * n and every k in 0..width {
    identical([along[0][k], along[1][k], along[2][k]], direct.direction(@way(set, k)))
  }
}

spec fn Waves.lane(self, k: Int) -> direct.Wave {
  require 0 <= k < width

  direct.Wave { re: @re[k], im: @im[k], along: [@along[0][k], @along[1][k], @along[2][k]] }
}

spec fn Query.has_waves<n>(self, set: Int, waves: Waves) -> Bool {
  0 <= set < 2 * n and every k in 0..width {
    identical(waves.lane(k), direct.wave(@phases, @point(k), transducer<n>(set, k)))
  }
}

// What's summed, which differs by the point only if it's the push.
spec fn Query.term<n>(self, part: Part, k: Int) -> Term {
  match part {
    :re => :re
    :im => :im
    :push => :push(direct.moments(@phases, @point(k), :re), direct.moments(@phases, @point(k), :im))
  }
}

spec type Part = re | im | push

spec fn Query.has_values<n>(self, part: Part, waves: Waves, values: Wide) -> Bool {
  every k in 0..width {
    identical(values[k], direct.value(@term(part, k), waves.lane(k)))
  }
}

spec fn Query.sum<n>(self, part: Part, moment: Int, k: Int, rows: Int) -> F32 {
  require 0 <= moment < 4, 0 <= k, 0 <= rows <= direct.rows

  direct.column_sum(@phases, @point(k), @term(part, k), moment, k % lanes, rows)
}

// Whether these are the sums of the first `rows` rows.
spec fn Query.has_sums<n>(self, part: Part, rows: Int, sums: [[F32; n]; 4]) -> Bool {
  0 <= rows <= direct.rows and every moment in 0..4 {
    every k in 0..n { identical(sums[moment][k], @sum(part, moment, k, rows)) }
  }
}

// Adds the first `parts` rows of a set to one lane of one sum.
spec fn added<n>(sum: F32, moment: Int, k: Int, values: Wide, waves: Waves, parts: Int) -> F32 {
  require 0 <= moment < 4, 0 <= k < n, 0 <= parts <= width / n

  if parts == 0 { return sum }
  (earlier, at) = (added<n>(sum, moment, k, values, waves, parts - 1), (parts - 1) * n + k)
  if moment == 0 {
    earlier + values[at]
  } else {
    values[at].mul_add(waves.along[moment - 1][at], earlier)
  }
}

spec fn are_added<n>(
  before: [[F32; n]; 4],
  values: Wide,
  waves: Waves,
  parts: Int,
  after: [[F32; n]; 4],
) -> Bool {
  0 <= parts <= width / n and every moment in 0..4 {
    every k in 0..n {
      identical(after[moment][k], added<n>(before[moment][k], moment, k, values, waves, parts))
    }
  }
}

proof fn lane_adds_up<n>(
  query: Query<n>,
  part: Part,
  set: Int,
  values: Wide,
  waves: Waves,
  moment: Int,
  k: Int,
  parts: Int,
) {
  require n == lanes or n == both_lanes
  require 0 <= moment < 4, 0 <= k < n, 0 <= parts <= width / n
  require query.has_waves(set, waves), query.has_values(part, waves, values)

  claim identical(
    added<n>(query.sum(part, moment, k, set * (width / n)), moment, k, values, waves, parts),
    query.sum(part, moment, k, set * (width / n) + parts),
  )

  if parts > 0 {
    lane_adds_up(query, part, set, values, waves, moment, k, parts - 1)
    at = (parts - 1) * n + k
    prove transducer<n>(set, at) == (set * (width / n) + parts - 1) * lanes + k % lanes
  }
}

// Adding a set takes every sum through that set's rows.
proof fn set_adds_up<n>(
  query: Query<n>,
  part: Part,
  set: Int,
  values: Wide,
  waves: Waves,
  before: [[F32; n]; 4],
  after: [[F32; n]; 4],
) {
  require n == lanes or n == both_lanes
  require query.has_waves(set, waves), query.has_values(part, waves, values)
  require query.has_sums(part, set * (width / n), before)
  require are_added(before, values, waves, width / n, after)

  claim query.has_sums(part, (set + 1) * (width / n), after)

  prove every moment in 0..4 {
    every k in 0..n {
      identical(after[moment][k], query.sum(part, moment, k, (set + 1) * (width / n)))
    }
  } by {
    lane_adds_up(query, part, set, values, waves, moment, k, width / n)
  }
}

spec fn lane_total<n>(sum: [F32; n], k: Int) -> F32 {
  require n == lanes or n == both_lanes

  at = if k < lanes { 0 } else { n - lanes }
  ((sum[at] + sum[at + 4]) + (sum[at + 2] + sum[at + 6]))
    + ((sum[at + 1] + sum[at + 5]) + (sum[at + 3] + sum[at + 7]))
}

proof fn sums_are_complete<n>(query: Query<n>, part: Part, sums: [[F32; n]; 4]) {
  require n == lanes or n == both_lanes
  require query.has_sums(part, direct.rows, sums)

  claim every moment in 0..4 {
    every k in 0..n {
      identical(
        lane_total(sums[moment], k),
        direct.total(query.phases, query.point(k), query.term(part, k), moment),
      )
    }
  }
}

spec fn Waves.are_turned<n>(self, pressure: sound.Pressure, phases: Phases, set: Int) -> Bool {
  0 <= set < 2 * n and every k in 0..width {
    identical(
      vec2(@re[k], @im[k]),
      direct.turned(vec2(pressure.re[k], pressure.im[k]), phases[transducer<n>(set, k)]),
    )
  }
}

proof fn waves_are_right<n>(
  query: Query<n>,
  sights: Sights<n>,
  set: Int,
  ray: Ray,
  pressure: sound.Pressure,
  waves: Waves,
) {
  require n == lanes or n == both_lanes
  require sights.are_of(query.first, query.second), sights.has_ray(set, ray)
  require every k in 0..width {
    identical(vec2(pressure.re[k], pressure.im[k]), direct.pressure(ray.lane(k)))
  }

  require sights.has_directions(set, waves.along), waves.are_turned<n>(pressure, query.phases, set)

  claim query.has_waves(set, waves)
}

// Whether each lane has one part of its own point's p and -1.5 g.
spec fn Query.has_flow<n>(self, part: Part, p: [F32; n], flow: [[F32; n]; 3]) -> Bool {
  every k in 0..n {
    sums = direct.moments(@phases, @point(k), @term(part, k))
    identical(p[k], sums[0])
      and identical(flow[0][k], sums[1] * -1.5)
      and identical(flow[1][k], sums[2] * -1.5)
      and identical(flow[2][k], sums[3] * -1.5)
  }
}
