// The commands and their options. The comments below are what --help prints.
import cli
import ./context_tree { Depth }
import ./grid { Length }
import ./retina
import ./width { Width }

// Compresses spike trains by context-tree weighting, to measure what a neuron's past predicts.
pub type Command =
  | simulate(Simulate)                       // make a recording of simulated retinal cells
  | bin(times: cli.File, Bin)                // make a recording from lines of NAME,TIME
  | compress(recording: cli.File, Compress)  // compress a recording, and report each cell's cost
  | decompress(file: cli.File, Decompress)   // restore a recording

pub data Simulate {
  out: cli.File,                  // where to save the recording
  cells: CellCount = 5,           // how many cells, which take the five kinds in turn
  seconds: retina.Seconds = 600,  // how long to record each cell for, in bins of 1 ms
  seed: Int = 1,                  // the same seed gives the same spikes
  times: Bool,                    // write lines of NAME,TIME for `bin`, in place of a recording
}

pub type CellCount = Int where 1 <= it

pub data Bin {
  out: cli.File,  // where to save the recording
  seconds: Length,  // how long the cells were recorded for
  width: Width = width.one_ms,  // how long a bin lasts, in milliseconds
  merge: Bool,  // count a cell's spikes in one bin as one, and say how many were lost
}

pub data Compress {
  out: cli.File,      // where to save the compressed file
  depth: Depth = 32,  // the most bins of history to use
  csv: cli.File?,     // where to save the report's figures as well, as CSV
}

pub data Decompress {
  out: cli.File,  // where to save the recording
}

pub Command is cli.Cli
pub Simulate is cli.Cli { out as "-o --out FILE" }

pub Bin is cli.Cli {
  out as "-o --out FILE", seconds as "--seconds S", width as "--width MS"
}

pub Compress is cli.Cli {
  out as "-o --out FILE", depth as "-d --depth BINS", csv as "--csv FILE"
}

pub Decompress is cli.Cli { out as "-o --out FILE" }
