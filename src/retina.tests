fn recording(cells: Size, seconds: Seconds, seed: Int) -> Text {
  var text = ""
  record(cells, seconds, seed, line => line.add_to(edit text))
  text
}

// The time from each of 5,000 spikes to the next, in milliseconds.
fn intervals(kind: Kind) -> List<F64> {
  var neuron = Neuron { kind, rng: random.new(1) }, last = neuron.next_spike(), found = List<F64>()
  for _ in 0..5000 {
    now = neuron.next_spike()
    found.push(F64(now - last) / 1000.0)
    last = now
  }

  found
}

test "every recording is one that the compressor accepts" (seed: Int) {
  var parser = train_text.Parser(), names = Set<Text>()
  for text in recording(7, 1, seed).lines() {
    if parser.parse(text) is some(:cell(cell)) { names.add(cell.name) }
  }

  expect names.size == 7
}

test "a seed repeats its spikes, with more cells or more time" {
  expect recording(3, 2, 7).starts_with(recording(2, 2, 7))
  expect recording(1, 3, 7).lines()[1..].starts_with(recording(1, 2, 7).lines()[1..])
  expect recording(1, 2, 7) != recording(1, 2, 8)
}

test "each kind fires at the rate that its columns imply" {
  kind = each(Kind.all)
  burst_size = 1.0 / (1.0 - kind.burst_chance)
  burst_ms = kind.wait_ms + burst_size * (1.0 + kind.recovery_ms) + (burst_size - 1.0) * kind.gap_ms
  ratio = intervals(kind).sum() / 5000.0 / (burst_ms / burst_size)
  expect 0.93 < ratio < 1.07
}

test "a transient cell fires in bursts, and pauses for longer after a long one" {
  var burst_size = 1, in_bursts = 0, shortest_pauses = [F64.infinity(); 2]
  for interval in intervals(:transient) {
    if interval < 4.0 {
      in_bursts += 1
      burst_size += 1
    } else {
      edit shortest = shortest_pauses[Int(burst_size >= 6)]
      shortest = min(shortest, interval)
      burst_size = 1
    }
  }

  expect 3600 < in_bursts < 3900
  expect shortest_pauses[0] < 10.0 and 25.0 < shortest_pauses[1] < 50.0
}
