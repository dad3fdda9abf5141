// The payload of the frame that starts each cell in a compressed file. Its numbers are
// little-endian.
//
//   1 byte    the depth, plus 128 if there's a width
//   8 bytes   the number of bins
//   4 bytes   the width in microseconds, only if it isn't 1 ms
//   the rest  the name
//
// So a file of 1 ms cells is the same as it was before cells had widths. A program from then
// refuses any other cell, as damaged.
import cursor
import ./context_tree { Depth }
import ./train_text { Cell }
import ./width { Micros, Width, one_ms }

const width_flag = 128

pub proof fn round_trip(depth: Depth, cell: Cell) {
  claim decode(encode(depth, cell)) == (depth, cell)
}

pub fn encode(depth: Depth, cell: Cell) -> List<u8> {
  claim result.le64(1) == u64(cell.bins)
  claim if cell.width == one_ms {
    result.size == 9 + cell.name.size and result[0] == depth and result[9..] == cell.name.bytes
  } else {
    result.size == 13 + cell.name.size
      and result[0] == depth + width_flag
      and result.le32(9) == u32(cell.width.micros)
      and result[13..] == cell.name.bytes
  }

  has_width = cell.width != one_ms
  var header: List<u8> = [u8(if has_width { depth + width_flag } else { depth })]
  header.put_le64(u64(cell.bins))
  if has_width { header.put_le32(u32(cell.width.micros)) }
  header.extend(cell.name)
  header
}

pub fn decode(payload: [u8]) -> (Depth, Cell)? {
  var fields = cursor.new(payload)
  (first, bins) = (fields.u8(), fields.le64()) catch _ { return none }
  var bin_width = one_ms
  if first >= width_flag {
    micros = fields.le32() catch _ { return none }
    bin_width = Width { micros: try Micros.of(micros) }
    if bin_width == one_ms { return none }
  }

  name = try train_text.parse_name(fields.rest)
  (try Depth.of(first % width_flag), Cell { name, bins: try Size.of(bins), width: bin_width })
}
