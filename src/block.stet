// Compresses a run of one cell's bins. A train is coded a block at a time so that memory doesn't
// grow with its length. The coder starts afresh in each block, but the tree carries on.
import crc
import ./coder { Decoder, Encoder }
import ./predictor { Predictor }
import ./run_tree { Forecast, no_horizon }

pub const max_bins = 1 << 18
pub const max_code_size = max_bins * coder.max_bytes_per_bin + 1

pub type BinCount = Int where 0 <= it <= max_bins

// A spike's bin, counted from the start of its block.
pub type Offset = u32 where it < max_bins

// The checksum is of the spikes, so it also catches a decoder that predicts unlike the encoder.
pub data Block { spikes_checksum: u32, code: List<u8> }

// The code doesn't decode to the spikes that it was made from.
pub data WrongSpikes {}

// `spikes` has to be in rising order, with each one inside the block.
pub fn encode(edit predictor: Predictor, bins: BinCount, spikes: [Offset]) -> Block {
  var silences = List<Size>(), end = 0
  for spike in spikes {
    if not end <= spike < bins { panic("a block's spikes are out of order, or past its end") }
    silences.push(spike - end)
    end = spike + 1
  }

  var encoder = Encoder(), done = 0
  while done < silences.size {
    encode_run(edit predictor, edit encoder, silences[done], has_spike: true)
    done += 1
    done += predictor.known_runs(
      silences[done..],
      (spike, is_spike) => encoder.put(spike, is_spike),
    )
  }

  if end < bins {
    encode_run(edit predictor, edit encoder, bins - end, has_spike: false)
  }

  Block { spikes_checksum: checksum(spikes), code: encoder.finish() }
}

fn encode_run(
  edit predictor: Predictor,
  edit encoder: Encoder,
  silent_bins: Size,
  has_spike: Bool,
) {
  bins = silent_bins + Int(has_spike)
  var bin = 0
  _ = predictor.run(bins, :horizon(if has_spike { bins } else { no_horizon }), spike => {
    is_spike = bin == silent_bins
    encoder.put(spike, is_spike)
    bin += 1
    is_spike
  })
}

// A run that outlasts its forecast has to be started again, so the forecast errs on the long side.
const forecast_margin = 0.98

// `predictor` has to be as the encoder's was at the start of this block.
pub fn decode(edit predictor: Predictor, bins: BinCount, block: Block) -> List<Offset> {
  var decoder = Decoder(block.code), spikes = List<Offset>(), bin = 0
  while bin < bins {
    forecast = Forecast.silence_until(forecast_margin * decoder.position())
    silent_bins = predictor.run(bins - bin, forecast, spike => decoder.next(spike)) else break
    spikes.push(u32(bin + silent_bins))
    bin += silent_bins + 1
  }

  if not decoder.is_at_end() or checksum(spikes) != block.spikes_checksum { fail WrongSpikes {} }
  spikes
}

fn checksum(spikes: [Offset]) -> u32 {
  var bytes = List<u8>()
  bytes.put_le32s(spikes, offset => offset)
  crc.crc32(0, bytes)
}
