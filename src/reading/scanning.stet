// Finds the cells of CSV that has no quotes, 64 bytes at a time.
import masks
import cpu/simd512

// Cell `i` starts at `starts[i]`, and is followed by one byte before `starts[i + 1]`.
pub data Scan {
  starts: List<Size>,
  line_count: Size,
  is_printable_ascii: Bool,
  may_have_spaces: Bool,
}

// Returns none if it takes a real CSV reader, for a quote or a CR that doesn't end a line.
pub simd fn scan(text: [u8], separator: u8) -> Scan? {
  simd512.enable()
  var starts: List<Size> = [0], count: Size = 1, line_count: Size = 0
  var quotes: u64 = 0, returns: u64 = 0, spaces: u64 = 0, unprintable: u64 = 0
  for start in 0..text.size by 64 {
    var block = [u8(' '); 64]
    if start + 64 <= text.size {
      block.copy_from(text[start..start + 64])
    } else {
      block[..text.size - start].copy_from(text[start..])
    }

    line_ends = masks.bitmask_x64(k => block[k] == '\n')
    block_returns = masks.bitmask_x64(k => block[k] == '\r')
    var ends = masks.bitmask_x64(k => block[k] == separator) | line_ends
    line_count += line_ends.count_ones()
    returns |= block_returns
    quotes |= masks.bitmask_x64(k => block[k] == '"')
    spaces |= masks.bitmask_x64(k => block[k] == ' ')
    unprintable |= ~(masks.bitmask_x64(k => block[k] is ' '..='~') | ends | block_returns)

    // Writing 16 at a time, and some of them again later, saves a branch that's hard to predict.
    if starts.size < count + 64 { starts.grow_by(text.size / 5 + 64, 0) }
    next_count = count + ends.count_ones()
    while count < next_count {
      edit some_starts = starts[count..count + 16]
      for k in 0..16 {
        some_starts[k] = start + masks.first_set_bit(ends) + 1
        ends = masks.clear_first_set_bit(ends)
      }

      count += 16
    }

    count = next_count
  }

  if quotes != 0 or returns != 0 and has_lone_return(text) { return none }

  starts.truncate(count)
  if not text.ends_with("\n") {
    starts.push(text.size + 1)
    line_count += 1
  }

  Scan {
    starts,
    line_count,
    is_printable_ascii: unprintable == 0,
    may_have_spaces: (spaces | returns | unprintable) != 0,
  }
}

simd fn has_lone_return(text: [u8]) -> Bool {
  var found: u8 = 0
  for at in 1..text.size { found |= u8((text[at - 1] == '\r') & (text[at] != '\n')) }
  found != 0 or text.ends_with("\r")
}

// Cuts text between lines, into pieces of a little over `size` bytes.
pub fn pieces_of(text: Str, size: Size) -> List<Str> {
  var pieces = List<Str>(), start: Size = 0
  while start < text.size {
    least = min(start + size, text.size)
    end = min(least + text.bytes[least..].find_or_end('\n') + 1, text.size)
    pieces.push(text[start..end])
    start = end
  }

  pieces
}

expect scan("a,bc\r\n,", ',') == Scan {
  starts: [0, 2, 6, 7, 8],
  line_count: 2,
  is_printable_ascii: true,
  may_have_spaces: true,
}

expect scan("a\rb", ',') is none and scan("\"a\"", ',') is none
