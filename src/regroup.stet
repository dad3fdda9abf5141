// Puts mixed cells' spikes in a recording's order, in capped memory, by reading them several times.
//
// A first reading tallies the cells. Each later one writes a batch of them: one cell as its spikes
// arrive, however many it has, and then as many of the next cells as could be held meanwhile.
import ./binning { Kept, Tally }
import ./spike_queue { SpikeQueue }
import ./train_text { Line }

const default_room = 16 << 20

// A reading didn't match the first one.
pub data TimesChanged {}

// The cells before `next_cell` have been written. `held` has the spikes of those after it.
pub type Regrouper {
  tallies: List<Tally>,
  room: Size,
  next_cell: Size = 0,
  held: List<SpikeQueue> = [],
}

// Takes the first reading's tallies, and the most bytes of spikes to hold.
pub fn Regrouper.new(take tallies: List<Tally>, room: Size = default_room) -> Regrouper {
  Regrouper { tallies, room }
}

pub fn Regrouper.is_done(self) -> Bool { @next_cell >= @tallies.size }

pub fn Regrouper.start_reading<E>(edit self, emit: fn(Line) fails E) {
  require not @is_done() and @held.is_empty()

  emit(:cell(@tallies[@next_cell].cell))
  var room_left = @room
  for tally in @tallies[@next_cell + 1..] {
    room_left = Size.of(room_left - tally.queue_size) else break
    @held.push(SpikeQueue(tally.queue_size))
  }
}

// A spike of a cell outside the batch is left to another reading.
pub fn Regrouper.add<E>(edit self, spike: Kept, emit: fn(Line) fails E) {
  if spike.cell == @next_cell {
    emit(:spike(spike.bin))
  } else if edit @held.get(spike.cell - @next_cell - 1) is some(queue) {
    if queue.size_with(spike.bin) > @tallies[spike.cell].queue_size { fail TimesChanged {} }
    queue.push(spike.bin)
  }
}

// Takes this reading's tallies, which have to be the ones that will be reported.
pub fn Regrouper.end_reading<E>(edit self, tallies: [Tally], emit: fn(Line) fails E) {
  if tallies != @tallies { fail TimesChanged {} }
  var held = @held.take()
  @next_cell += 1
  for edit queue in held {
    emit(:cell(@tallies[@next_cell].cell))
    while queue.pop() is some(bin) { emit(:spike(bin)) }
    @next_cell += 1
  }
}
