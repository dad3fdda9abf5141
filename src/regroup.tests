import ./binning { Binner }
import ./grid { Grid, Length }
import ./width { one_ms }

fn read_times(times: Str) -> (List<Kept>, List<Tally>) {
  var binner = Binner(Grid { length: Length { micros: 100_000_000 }, width: one_ms }, true)
  var spikes = List<Kept>()
  for line in times.lines() {
    if binner.add_line(line) is some(spike) { spikes.push(spike) }
  }

  (spikes, binner.tallies())
}

// Returns the recording and its number of batches. Each reading after the first finds `later`.
fn regrouped(first: Str, later: Str, room: Size) -> (Text, Int) {
  var cells = Regrouper(read_times(first).1, room), text = "", batches = 0
  (spikes, tallies) = read_times(later)
  while not cells.is_done() {
    cells.start_reading(line => line.add_to(edit text))
    for spike in spikes { cells.add(spike, line => line.add_to(edit text)) }
    expect cells.held.sum(queue => Int(queue.bytes.size)) <= room
    cells.end_reading(tallies, line => line.add_to(edit text))
    batches += 1
  }

  (text, batches)
}

test "a batch has one cell of any size, and as many more as fit" {
  times = "a,0\nb,0\nc,0.005\na,1\nb,0.007\na,2\na,3"
  (room, batches) = each((0, 3), (1, 2), (2, 2), (3, 1))
  expect regrouped(times, times, room)
    == ("cell a 100000\n0\n1000\n2000\n3000\ncell b 100000\n0\n7\ncell c 100000\n5\n", batches)
}

type CellNumber = Int where 0 <= it < 6
type SmallRoom = Size where it <= 20

test "each spike is written once, in its own cell, whatever the room" (
  drawn: List<(u16, CellNumber)>,
  room: SmallRoom,
) {
  spikes = drawn.sorted()
  times = spikes.map(((ms, cell)) => "{cell},{ms}e-3\n").join("")
  var expected = ""
  for cell, its_spikes in spikes.group_by(spike => spike.1) {
    expected.add("cell {cell} 100000\n")
    for (ms, _) in Set.of(its_spikes) { expected.add("{ms}\n") }
  }

  expect regrouped(times, times, each(Size(room), default_room)).0 == expected
}

test "times that change between readings are refused" {
  later =
    each("a,0", "b,0\na,0", "a,0\nb,0\nc,0", "a,0\nb,0\na,1", "a,0\nb,0\nb,1", "a,0\nb,0\nb,0")
  expect regrouped("a,0\nb,0", later, each(0, 1)) fails TimesChanged {}
}
