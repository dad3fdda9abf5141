// Simulates retinal ganglion cells under steady light.
//
// A cell that's ready waits a random time, and fires. Each spike may be followed closely by
// another, which makes a burst. After a burst the cell has to recover, for longer the more spikes
// it fired. Time runs in microseconds, and is only then cut into bins.
import random { Rng }
import ./train_text { Cell, Line }
import ./width { micros_per_second, one_ms }

// Over 30 years, and far from overflowing a count of microseconds.
pub type Seconds = Int where 1 <= it <= 1_000_000_000

const micros_per_bin = one_ms.micros
const bins_per_second = micros_per_second / micros_per_bin

// No cell fires twice within this time. It's a whole bin, so that two spikes never share one.
const refractory_micros = micros_per_bin

// - `wait_ms`: the mean wait of a cell that's ready.
// - `burst_chance`: the chance that a spike's burst goes on.
// - `gap_ms`: the typical gap within a burst, beyond the refractory time.
// - `recovery_ms`: the typical pause after a burst, for each spike in it.
//
// The memoryless cell is the control. Its past says almost nothing, so it should save nothing.
table Kind   | wait_ms: F64 | burst_chance: F64 | gap_ms: F64 | recovery_ms: F64 {
  sustained  | 12.0         | 0.1               | 2.5         | 12.0
  transient  | 120.0        | 0.75              | 1.5         | 6.0
  sluggish   | 150.0        | 0.4               | 6.0         | 20.0
  rhythmic   | 1.0          | 0.0               | 0.0         | 22.0
  memoryless | 40.0         | 0.0               | 0.0         | 0.0
}

// The spread of a gap or a pause, as the standard deviation of its logarithm.
const jitter = 0.15

// Passes on the lines of a recording.
pub fn record<E>(cells: Int, seconds: Seconds, seed: Int, emit: fn(Line) fails E) {
  fire(cells, seconds, seed, event => match event {
    :cell(cell) => emit(:cell(cell))
    :spike(_, micros) => emit(:spike(micros / micros_per_bin))
  })
}

// Passes on the same spikes as `record`, each as its cell's name and its time in microseconds.
pub fn record_times<E>(cells: Int, seconds: Seconds, seed: Int, emit: fn(Str, Size) fails E) {
  fire(cells, seconds, seed, event => {
    if event is :spike(name, micros) { emit(name, micros) }
  })
}

type Event = cell(Cell) | spike(name: Str, micros: Size)

// Passes on each cell, and then its spikes. The cells take the kinds in turn. Each has its own
// stream of random numbers, so asking for more cells or more time doesn't change the spikes so far.
fn fire<E>(cells: Int, seconds: Seconds, seed: Int, emit: fn(Event) fails E) {
  bins = seconds * bins_per_second
  for index in 0..cells {
    kind = Kind.all[index % Kind.all.size]
    cell = Cell { name: "{kind.name}-{index / Kind.all.size + 1}", bins }
    emit(:cell(cell))
    var neuron = Neuron { kind, rng: random.stream(seed, index) }
    loop {
      micros = neuron.next_spike()
      if micros / micros_per_bin >= bins { break }
      emit(:spike(cell.name, micros))
    }
  }
}

// `burst_size` counts the spikes in the burst so far, and is 0 only before the first spike.
type Neuron { kind: Kind, rng: Rng, now_micros: Int = 0, burst_size: Int = 0 }

// Returns the time of the next spike, in microseconds.
fn Neuron.next_spike(edit self) -> Int {
  // No spike is lost by sharing a bin with the one before.
  claim result == @now_micros and result / micros_per_bin > (old @now_micros) / micros_per_bin
  require @now_micros >= 0

  delay_micros =
    (1000.0 * @next_delay_ms()).to_int(0, 1 << 53) else panic("a delay is out of range")
  @now_micros += refractory_micros + delay_micros
  @now_micros
}

fn Neuron.next_delay_ms(edit self) -> F64 {
  if @burst_size > 0 and @rng.chance(@kind.burst_chance) {
    @burst_size += 1
    return @jittered(@kind.gap_ms)
  }

  pause_ms = @jittered(@kind.recovery_ms * F64(@burst_size))
  @burst_size = 1
  pause_ms - @kind.wait_ms * (1.0 - @rng.float()).ln()
}

fn Neuron.jittered(edit self, typical_ms: F64) -> F64 {
  typical_ms * (jitter * @rng.normal()).exp()
}
