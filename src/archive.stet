// Turns a recording into a compressed file and back, a piece at a time. This file has what the two
// directions share.
//
// Each cell has a frame for its header (src/cell_header.stet), and then one for each block of its
// bins. Every block is full but the last. Its frame holds the CRC-32 of its spikes' offsets (4
// bytes, little-endian), and then the arithmetic code.
//
// Blocks are collected in batches, and the cells in a batch are coded side by side, on all cores.
part archive/compressing, archive/decompressing

import bitset { BitSet }
import ./block { BinCount, Block, Offset }
import ./cell_header
import ./context_tree { Depth }
import ./frames
import ./predictor { Predictor }
import ./train_text { Cell, Line }

// A batch keeps a bit for each bin, so its spikes take 8 MiB at most, however many there are.
const default_batch_frames = 256

pub type BatchFrames = Size where it >= 1

// A set takes a bit for each number up to its largest.
spec fn fits_block(spikes: BitSet) -> Bool {
  every offset: Size {
    if spikes.has(offset) { offset < block.max_bins }
  }
}

// A cell's train, of which the bins before `collected` have gone into batches, and those before
// `coded` have been coded.
type Train { cell: Cell, predictor: Predictor, collected: Size = 0, coded: Size = 0 }

fn Train.new(take cell: Cell, depth: Depth) -> Train {
  Train { predictor: Predictor(depth, cell.bins), cell }
}

fn Train.is_collected(self) -> Bool { @collected >= @cell.bins }

fn Train.block_bins(self, start: Size) -> BinCount { min(@cell.bins - start, block.max_bins) }

// Frees the tree after the last block, so that a core only has one at a time.
fn Train.end_block(edit self) {
  claim if @coded >= @cell.bins { identical(@predictor, Predictor(0, 0)) }

  @coded += @block_bins(@coded)
  if @coded >= @cell.bins { @predictor = Predictor(0, 0) }
}
