// Compresses a run of one cell's bins. A train is coded a block at a time so that memory doesn't
// grow with its length. The coder starts afresh in each block, but the tree carries on.
import crc
import ./coder { Decoder, Encoder }
import ./context_tree { Tree }

pub const max_bins = 1 << 18
pub const max_code_size = max_bins * coder.max_bytes_per_bin + 1

pub type BinCount = Int where 0 <= it <= max_bins

// A spike's bin, counted from the start of its block.
pub type Offset = u32 where it < max_bins

// The checksum is of the spikes, so it also catches a decoder that predicts unlike the encoder.
pub data Block { spikes_checksum: u32, code: List<u8> }

// The code doesn't decode to the spikes that it was made from.
pub data WrongSpikes {}

// `spikes` has to be in rising order, with each one inside the block.
pub fn encode(edit tree: Tree, bins: BinCount, spikes: [Offset]) -> Block {
  var encoder = Encoder(), done = 0
  for bin in 0..bins {
    is_spike = done < spikes.size and spikes[done] == bin
    done += Int(is_spike)
    tree.step(spike => {
      encoder.put(spike, is_spike)
      is_spike
    })
  }

  if done < spikes.size { panic("a block's spikes are out of order, or past its end") }
  Block { spikes_checksum: checksum(spikes), code: encoder.finish() }
}

// `tree` has to be as the encoder's was at the start of this block.
pub fn decode(edit tree: Tree, bins: BinCount, block: Block) -> List<Offset> {
  var decoder = Decoder(block.code), spikes = List<Offset>()
  for bin in 0..bins {
    tree.step(spike => {
      is_spike = decoder.next(spike)
      if is_spike { spikes.push(u32(bin)) }
      is_spike
    })
  }

  if not decoder.is_at_end() or checksum(spikes) != block.spikes_checksum { fail WrongSpikes {} }
  spikes
}

fn checksum(spikes: [Offset]) -> u32 {
  var sum = u32(0)
  for offset in spikes { sum = crc.crc32(sum, offset.le_bytes()) }
  sum
}
