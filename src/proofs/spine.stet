// How the wave's lanes stand to src/spine_model.stet.
part of spine

// A step of a run's wave.
spec data Place { run: Model, horizon: Int, step: Int }

spec fn Place.next(self) -> Place { Place { ..self, step: @step + 1 } }

spec fn Place.levels(self) -> Int { min(min(@horizon - @step, @run.nodes.depth), max_levels) }

spec fn Place.visit(self, level: Int) -> spine_model.Visit { @run.visit(level, @step) }

spec fn Place.divisor(self, level: Int) -> Int {
  if 0 <= level <= max_levels { @run.nodes.divisors[level] + @step } else { 0 }
}

spec fn Place.can_count(self) -> Bool {
  @run.nodes.have_counts() and @step >= 0 and @divisor(0) < count_limit
}

// Whether the live levels have seen enough bins for narrow lanes.
spec fn Place.is_old(self) -> Bool {
  every level in 0..@levels() { @divisor(level) >= narrow_lane.min_divisor }
}

spec fn Place.has_node(self, level: Int, weight: Int, own: Int, left: Int) -> Bool {
  opaque

  0 <= level < max_levels
    and weight == @visit(level).weight
    and own == @visit(level).own
    and left == formula.remainder(@run.nodes.spikes[level], @divisor(level))
}

spec fn Place.has_deeper(self, level: Int, deeper: Int) -> Bool {
  deeper == @visit(level).deeper and is_probability(deeper)
}

spec fn Place.has_visit(self, level: Int, weight: Int, own: Int, mixed: Int) -> Bool {
  weight == @visit(level).weight
    and own == @visit(level).own
    and mixed == @visit(level).mixed
    and is_probability(own)
    and is_probability(mixed)
}

spec fn Wave.has_nodes(self, at: Place) -> Bool {
  opaque

  every level in 0..at.levels() {
    at.has_node(level, @weights[level], @own[level], @remainders[level])
  }
}

spec fn are_deeper(deeper: Levels, at: Place) -> Bool {
  opaque

  every level in 0..at.levels() { at.has_deeper(level, deeper[level]) }
}

spec fn Step.has_visits(self, at: Place) -> Bool {
  opaque

  every level in 0..at.levels() {
    at.has_visit(level, @weights[level], @own[level], @mixed[level])
  }
}

spec fn Registers.has_nodes(self, at: Place, is_old: Bool) -> Bool {
  opaque

  every v in 0..n {
    every k in 0..narrow_lanes {
      if narrow_lanes * v + k < at.levels() {
        at.has_node(narrow_lanes * v + k, @weights[v][k], @own[v][k], @remainders[v][k])
          and @divisors[v][k] == at.divisor(narrow_lanes * v + k)
          and if is_old { narrow_lane.is_reciprocal(@per_bin[v][k], @divisors[v][k]) }
      }
    }
  }
}

spec fn Registers.has_deeper(self, at: Place) -> Bool {
  opaque

  every v in 0..n {
    every k in 0..narrow_lanes {
      if narrow_lanes * v + k < at.levels() { at.has_deeper(narrow_lanes * v + k, @deeper[v][k]) }
    }
  }
}

spec fn slot(step: Int, depth: Int) -> Int {
  opaque

  claim 0 <= result < max_levels

  if depth <= 32 { step.floor_mod(32) } else { step.floor_mod(64) }
}

// Whether the trail has the steps before this one, as far back as any level may have to go.
spec fn leads_to(trail: [Step; max_levels], at: Place) -> Bool {
  opaque

  every step in max(at.step - at.run.nodes.depth, 0)..at.step {
    trail[slot(step, at.run.nodes.depth)].has_visits(Place { ..at, step })
  }
}

proof fn mask_gives_slot(step: Size, depth: Int) {
  claim step & (if depth <= 32 { 31 } else { 63 }) == slot(step, depth)
}

proof fn trail_grows(before: [Step; max_levels], trail: [Step; max_levels], at: Place) {
  spec depth = at.run.nodes.depth

  require leads_to(before, at), depth <= max_levels, trail[slot(at.step, depth)].has_visits(at)
  require every other in 0..max_levels {
    other == slot(at.step, depth) or trail[other] == before[other]
  }

  claim leads_to(trail, at.next())
}

proof fn trail_has(trail: [Step; max_levels], at: Place, step: Int, level: Int) {
  spec then = Place { ..at, step }

  require leads_to(trail, at), max(at.step - at.run.nodes.depth, 0) <= step < at.step
  require 0 <= level < then.levels()

  spec passed = trail[slot(step, at.run.nodes.depth)]
  claim then.has_visit(level, passed.weights[level], passed.own[level], passed.mixed[level])
}

proof fn level_has_counts(nodes: Nodes, level: Int) {
  require nodes.have_counts(), 0 <= level <= nodes.depth
  claim formula.are_counts(nodes.spikes[level], nodes.divisors[level])
  claim every above in 0..=level { nodes.divisors[level] <= nodes.divisors[above] }
}

proof fn division_is_unique(spikes: Int, divisor: Int, own: Int, left: Int) {
  require formula.are_counts(spikes, divisor)
  claim (own == formula.estimate(spikes, divisor) and left == formula.remainder(spikes, divisor))
    == (0 <= left < divisor and own * divisor + left == formula.dividend(spikes))
}

proof fn leaf_estimates(at: Place) {
  require at.can_count()

  spec depth = at.run.nodes.depth
  claim at.visit(depth).mixed == formula.estimate(at.run.nodes.spikes[depth], at.divisor(depth))
  claim formula.are_counts(at.run.nodes.spikes[depth], at.divisor(depth))
}

proof fn level_moves_on(at: Place, level: Int) {
  require at.can_count(), 0 <= level < at.run.nodes.depth

  spec (last, spikes, divisor) =
    (at.visit(level), at.run.nodes.spikes[level], at.divisor(level) + 1)
  claim formula.are_counts(spikes, divisor - 1) and formula.are_counts(spikes, divisor)
  claim at.next().has_node(
    level,
    formula.reweigh(last.weight, one - last.own, one - last.mixed),
    formula.estimate(spikes, divisor),
    formula.remainder(spikes, divisor),
  )
}

// Whether a quotient and its remainder are of the same dividend, after the divisor has grown by
// one.
spec fn is_next_quotient(own: Int, left: Int, divisor: Int, next_own: Int, next_left: Int) -> Bool {
  opaque

  if own < one and left < divisor {
    0 <= next_left <= divisor and next_own * (divisor + 1) + next_left == own * divisor + left
  }
}

proof fn level_learns(
  at: Place,
  level: Int,
  weight: Int,
  own: Int,
  left: Int,
  next_own: Int,
  next_left: Int,
) {
  require at.can_count(), 0 <= level < at.levels(), at.has_node(level, weight, own, left)
  require is_next_quotient(own, left, at.divisor(level), next_own, next_left)
  claim at.next().has_node(
    level,
    formula.reweigh(weight, one - own, one - at.visit(level).mixed),
    next_own,
    next_left,
  )

  division_is_unique(at.run.nodes.spikes[level], at.divisor(level) + 1, next_own, next_left)
}

proof fn level_starts(at: Place, level: Int) {
  require at.step == 0, 0 <= level < at.levels()

  spec (spikes, divisor) = (at.run.nodes.spikes[level], at.divisor(level))
  claim at.has_node(
    level,
    at.run.nodes.weights[level],
    formula.estimate(spikes, divisor),
    formula.remainder(spikes, divisor),
  )
  claim at.visit(level).deeper == at.run.from_bands[level]
}

spec fn Registers.are_lanes_of(self, wave: Wave) -> Bool {
  every u in 0..n {
    every j in 0..narrow_lanes {
      @weights[u][j] == wave.weights[narrow_lanes * u + j]
        and @own[u][j] == wave.own[narrow_lanes * u + j]
        and @remainders[u][j] == wave.remainders[narrow_lanes * u + j]
        and @deeper[u][j] == wave.deeper[narrow_lanes * u + j]
    }
  }
}

spec fn Registers.are_recorded(self, mixed: [[u32; narrow_lanes]; n], passed: Step) -> Bool {
  every u in 0..n {
    every j in 0..narrow_lanes {
      @weights[u][j] == passed.weights[narrow_lanes * u + j]
        and @own[u][j] == passed.own[narrow_lanes * u + j]
        and mixed[u][j] == passed.mixed[narrow_lanes * u + j]
    }
  }
}

// Whether a silent bin takes a lane to these, if it's old enough for narrow lanes.
spec fn Registers.count_to(
  self,
  v: Int,
  k: Int,
  own: u32,
  left: u32,
  divisor: u32,
  per_bin: F32,
) -> Bool {
  require 0 <= v < n, 0 <= k < narrow_lanes

  if narrow_lane.is_reciprocal(@per_bin[v][k], @divisors[v][k]) and @divisors[v][k] < count_limit {
    divisor == @divisors[v][k] + 1
      and narrow_lane.is_reciprocal(per_bin, divisor)
      and is_next_quotient(@own[v][k], @remainders[v][k], @divisors[v][k], own, left)
  }
}

spec fn Registers.have_counted(self, before: Registers<n>, vectors: Int) -> Bool {
  every u in 0..min(vectors, n) {
    every j in 0..narrow_lanes {
      before.count_to(u, j, @own[u][j], @remainders[u][j], @divisors[u][j], @per_bin[u][j])
    }
  }
}

spec fn are_passed_up<n>(
  mixed: [[u32; narrow_lanes]; n],
  deeper: [[u32; narrow_lanes]; n],
  leaf: u32,
  depth: Int,
) -> Bool {
  every u in 0..n {
    every j in 0..narrow_lanes {
      if narrow_lanes * u + j + 1 >= depth {
        deeper[u][j] == leaf
      } else if j + 1 < narrow_lanes {
        deeper[u][j] == mixed[u][j + 1]
      } else if u + 1 < n {
        deeper[u][j] == mixed[u + 1][0]
      }
    }
  }
}

spec fn Registers.has_visits(self, mixed: [[u32; narrow_lanes]; n], at: Place) -> Bool {
  every u in 0..n {
    every j in 0..narrow_lanes {
      if narrow_lanes * u + j < at.levels() {
        at.has_visit(narrow_lanes * u + j, @weights[u][j], @own[u][j], mixed[u][j])
      }
    }
  }
}

proof fn lanes_are_loaded<n>(loaded: Registers<n>, wave: Wave, at: Place) {
  require n <= 4,
    at.can_count(),
    wave.has_nodes(at),
    are_deeper(wave.deeper, at),
    loaded.are_lanes_of(wave)
  require every u in 0..n {
    every j in 0..narrow_lanes {
      loaded.divisors[u][j] == u32.wrap(at.divisor(narrow_lanes * u + j))
        and if narrow_lane.min_divisor <= loaded.divisors[u][j] <= count_limit {
          narrow_lane.is_reciprocal(loaded.per_bin[u][j], loaded.divisors[u][j])
        }
    }
  }

  claim loaded.has_nodes(at, at.is_old()) and loaded.has_deeper(at)
}

proof fn lanes_are_stored<n>(stored: Registers<n>, wave: Wave, at: Place, is_old: Bool) {
  require n <= 4, stored.are_lanes_of(wave), stored.has_deeper(at), at.levels() <= narrow_lanes * n
  claim are_deeper(wave.deeper, at) and if stored.has_nodes(at, is_old) { wave.has_nodes(at) }

  unfold stored.has_nodes(at, is_old)
  prove every level in 0..at.levels() {
    at.has_deeper(level, wave.deeper[level])
      and if stored.has_nodes(at, is_old) {
        at.has_node(level, wave.weights[level], wave.own[level], wave.remainders[level])
      }
  } by {
    (u, j) = (level / narrow_lanes, level % narrow_lanes)
    prove stored.deeper[u][j] == wave.deeper[level] and stored.weights[u][j] == wave.weights[level]
  }
}

proof fn lanes_mix<n>(
  wave: Registers<n>,
  mixed: [[u32; narrow_lanes]; n],
  at: Place,
  is_old: Bool,
) {
  require at.can_count(), wave.has_nodes(at, is_old), wave.has_deeper(at)
  require every u in 0..n {
    every j in 0..narrow_lanes {
      mixed[u][j] == formula.mix(wave.weights[u][j], wave.own[u][j], wave.deeper[u][j])
    }
  }

  claim wave.has_visits(mixed, at)
}

proof fn lanes_are_recorded<n>(
  wave: Registers<n>,
  mixed: [[u32; narrow_lanes]; n],
  passed: Step,
  at: Place,
) {
  require n <= 4,
    wave.has_visits(mixed, at),
    wave.are_recorded(mixed, passed),
    at.levels() <= narrow_lanes * n
  claim passed.has_visits(at)
}

proof fn lanes_pass_up<n>(
  before: Registers<n>,
  after: Registers<n>,
  mixed: [[u32; narrow_lanes]; n],
  leaf: u32,
  at: Place,
) {
  spec depth = at.run.nodes.depth

  require at.can_count(), before.has_visits(mixed, at), at.levels() <= narrow_lanes * n
  require are_passed_up<n>(mixed, after.deeper, leaf, depth),
    leaf == at.visit(depth).mixed,
    is_probability(leaf)

  claim after.has_deeper(at.next())

  prove every u in 0..n {
    every j in 0..narrow_lanes {
      if narrow_lanes * u + j < at.next().levels() {
        at.next().has_deeper(narrow_lanes * u + j, after.deeper[u][j])
      }
    }
  }
}

proof fn lanes_learn<n>(
  before: Registers<n>,
  after: Registers<n>,
  mixed: [[u32; narrow_lanes]; n],
  at: Place,
) {
  require at.can_count(),
    before.has_nodes(at, true),
    before.has_visits(mixed, at),
    after.have_counted(before, n)
  require every u in 0..n {
    every j in 0..narrow_lanes {
      if narrow_lanes * u + j < at.next().levels() {
        after.weights[u][j]
          == formula.reweigh(before.weights[u][j], one - before.own[u][j], one - mixed[u][j])
      }
    }
  }

  claim after.has_nodes(at.next(), true)

  prove every u in 0..n {
    every j in 0..narrow_lanes {
      if narrow_lanes * u + j < at.next().levels() {
        at.next().has_node(
          narrow_lanes * u + j,
          after.weights[u][j],
          after.own[u][j],
          after.remainders[u][j],
        )
      }
    }
  } by {
    level_learns(
      at,
      narrow_lanes * u + j,
      before.weights[u][j],
      before.own[u][j],
      before.remainders[u][j],
      after.own[u][j],
      after.remainders[u][j],
    )
  }
}

spec fn Stored.nodes(self, depth: Int) -> Nodes {
  Nodes { depth, weights: @weights, divisors: @divisors, spikes: @spikes }
}

spec fn Stored.has_estimates(self, depth: Int) -> Bool {
  opaque

  every level in 0..=min(depth, max_levels) {
    @own[level] == formula.estimate(@spikes[level], @divisors[level])
  }
}

spec fn LastVisits.has_visit(self, level: Int, at: Place) -> Bool {
  0 <= level < node_slots
    and Place { ..at, step: at.step - level }.has_visit(
      level,
      @weights[level],
      @own[level],
      @mixed[level],
    )
}

spec fn LastVisits.are_of(self, at: Place) -> Bool {
  opaque

  every level in 0..node_slots {
    if level < min(at.step + 1, at.run.nodes.depth) {
      @has_visit(level, at)
    } else {
      @weights[level] == at.run.nodes.weights[level] and @own[level] == 1 and @mixed[level] == 1
    }
  }
}

spec fn Place.has_learned(
  self,
  level: Int,
  weight: Int,
  divisor: Int,
  spikes: Int,
  own: Int,
) -> Bool {
  opaque

  if 0 <= level <= min(@run.nodes.depth, max_levels) {
    (weight, divisor, spikes) == @run.node_after(level, @step)
      and own == formula.estimate(spikes, divisor)
  }
}

// Whether this many levels have learned from a spike, and the rest are as they were.
spec fn has_learned(nodes: Stored, before: Stored, at: Place, levels: Int) -> Bool {
  opaque

  every level in 0..node_slots {
    if level < levels {
      at.has_learned(
        level,
        nodes.weights[level],
        nodes.divisors[level],
        nodes.spikes[level],
        nodes.own[level],
      )
    } else {
      nodes.weights[level] == before.weights[level]
        and nodes.divisors[level] == before.divisors[level]
        and nodes.spikes[level] == before.spikes[level]
        and nodes.own[level] == before.own[level]
    }
  }
}
