// Compresses a run of one cell's bins. A train is coded a block at a time so that memory doesn't
// grow with its length. The coder starts afresh in each block, but the tree carries on.
import crc
import ./coder { Bin, Decoder, Encoder }
import ./predictor { Predictor }
import ./quick_tree { Forecast, no_horizon }
import ./probability { Probability }

pub const max_bins = 1 << 18
pub const max_code_size = max_bins * coder.max_bytes_per_bin + 1

pub type BinCount = Int where 0 <= it <= max_bins

// A spike's bin, counted from the start of its block.
pub type Offset = u32 where it < max_bins

// The checksum is of the spikes, so it also catches a decoder that predicts unlike the encoder.
pub data Block { spikes_checksum: u32, code: List<u8> }

// The code doesn't decode to the spikes that it was made from.
pub data WrongSpikes {}

// A block is accepted, and gives back exactly its spikes, if both sides predicted each bin alike.
pub proof fn round_trip(sender: Sender, receiver: Receiver) {
  require sender.is_done(), receiver.bins == sender.bins
  require receiver.decoder.code == sender.finish().code
  require coder.are_predicted_alike(receiver.decoder.bins, sender.encoder.bins)

  claim receiver.finish(sender.finish().spikes_checksum) == sender.spikes

  coder.round_trip(receiver.decoder, sender.encoder.bins)
}

spec fn spikes_in(bins: [Bin]) -> [u32] {
  last = bins.last() else return []
  earlier = spikes_in(bins[..bins.size - 1])
  if last.is_spike { earlier + [u32.wrap(bins.size - 1)] } else { earlier }
}

// Each side counts the bins for itself, so all that it takes from a tree is the predictions.
type Sender {
  spikes: [Offset],
  encoder: Encoder = Encoder(),
  bins: Size = 0,
  spikes_sent: Size = 0,
}
  claim @bins == @encoder.bins.size
  claim @spikes_sent <= @spikes.size and spikes_in(@encoder.bins) == @spikes[..@spikes_sent]

// Codes the next bin, and returns whether it has a spike.
inline fn Sender.put(edit self, spike: Probability) -> ignorable Bool {
  is_spike = @spikes_sent < @spikes.size and @spikes[@spikes_sent] == @bins
  @encoder.put(spike, is_spike)
  prove @encoder.bins[..@bins] == old @encoder.bins
  @bins += 1
  @spikes_sent += Int(is_spike)
  is_spike
}

fn Sender.is_done(self) -> Bool { @spikes_sent == @spikes.size }

fn Sender.finish(take self) -> Block {
  Block { spikes_checksum: checksum(@spikes), code: @encoder.finish() }
}

type Receiver { decoder: Decoder, spikes: List<Offset> = [], bins: Size = 0 }
  claim @bins == @decoder.bins.size and @spikes == spikes_in(@decoder.bins)

// Decodes the next bin, and returns whether it has a spike.
inline fn Receiver.next(edit self, spike: Probability) -> Bool {
  is_spike = @decoder.next(spike)
  prove @decoder.bins[..@bins] == old @decoder.bins
  if is_spike { @spikes.push(u32(@bins)) }
  @bins += 1
  is_spike
}

fn Receiver.finish(take self, spikes_checksum: u32) -> List<Offset> {
  // However it was predicted, spikes that don't match the checksum are never given out.
  claim if succeeds { checksum(result) == spikes_checksum }

  if not @decoder.is_at_end() or checksum(@spikes) != spikes_checksum { fail WrongSpikes {} }
  take @spikes
}

// `spikes` has to be in rising order, with each one inside the block.
pub fn encode(edit predictor: Predictor, bins: BinCount, spikes: [Offset]) -> Block {
  claim result.code.size <= max_code_size
  claim last Sender.finish returned block and result == block
  claim before Sender.finish(sender) {
    sender.spikes == spikes and sender.bins == bins and sender.is_done()
  }

  var silences = List<Size>(), end = 0
  for spike in spikes {
    if not end <= spike < bins { panic("a block's spikes are out of order, or past its end") }
    silences.push(spike - end)
    end = spike + 1
  }

  var sender = Sender { spikes }
  while not sender.is_done() {
    run_bins = silences[sender.spikes_sent] + 1
    encode_run(edit predictor, edit sender, run_bins, horizon: run_bins)
    encode_known_runs(edit predictor, edit sender, silences[sender.spikes_sent..])
  }

  if end < bins {
    encode_run(edit predictor, edit sender, bins - end, horizon: no_horizon)
  }

  if sender.bins != bins or not sender.is_done() { panic("a tree predicts each bin once") }
  sender.finish()
}

fn encode_run(edit predictor: Predictor, edit sender: Sender, bins: Size, horizon: Size) {
  claim sender.spikes == old sender.spikes

  _ = predictor.run(bins, :horizon(horizon), spike => {
    invariant sender.spikes == old sender.spikes

    sender.put(spike)
  })
}

fn encode_known_runs(edit predictor: Predictor, edit sender: Sender, silences: [Size]) {
  claim sender.spikes == old sender.spikes

  _ = predictor.known_runs(silences, spike => {
    invariant sender.spikes == old sender.spikes

    _ = sender.put(spike)
  })
}

// A run that outlasts its forecast has to be started again, so the forecast errs on the long side.
const forecast_margin = 0.98

// `predictor` has to be as the encoder's was at the start of this block.
pub fn decode(edit predictor: Predictor, bins: BinCount, block: Block) -> List<Offset> {
  claim if fails { Receiver.finish failed WrongSpikes }
  claim if succeeds { last Receiver.finish returned spikes and result == spikes }
  claim before Receiver.finish(receiver, expected) {
    receiver.decoder.code == block.code
      and receiver.bins == bins
      and expected == block.spikes_checksum
  }

  var receiver = Receiver { decoder: Decoder(block.code) }
  while receiver.bins < bins {
    forecast = Forecast.silence_until(forecast_margin * receiver.decoder.position())
    _ = predictor.run(bins - receiver.bins, forecast, spike => receiver.next(spike))
  }

  if receiver.bins != bins { panic("a tree predicts each bin once") }
  receiver.finish(block.spikes_checksum)
}

fn checksum(spikes: [Offset]) -> u32 {
  var bytes = List<u8>()
  bytes.put_le32s(spikes, offset => offset)
  crc.crc32(0, bytes)
}
