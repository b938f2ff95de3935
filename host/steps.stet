// The steps that the host takes in place of a section's commands, and what they mean for one
// column. translate.stet makes them, and routine.stet carries them out.

// What the operands' rows hold in one column, lowest bit first, and how many rows each has.
pub spec data OperandBits { first: List<Bool>, second: List<Bool>, third: List<Bool> }
pub spec data OperandWidths { first: Int, second: Int, third: Int }

// The strips of the operands' tiles, or of scratch space. Strip 0 of that always holds zeros.
pub type Area = first | second | third | scratch

// A word to XOR with, which inverts either every column or none.
pub type Flip = u64 where it == 0 or it == u64.max_value()

// A strip of scratch space other than the one of zeros.
pub type SaveStrip = Size where it > 0

// Each word of the strip is XORed with `flip` as it's read. The first read of an operand's strip is
// the time to prefetch that of the next tile, which spreads the prefetches evenly over the steps.
pub data Input { area: Area, strip: Size, flip: Flip, is_first_read: Bool = false }

pub type Step =
  | load(Input)         // Sets the accumulator.
  | vote(Input, Input)  // Sets the accumulator to the majority of itself and the two inputs.
  | save(SaveStrip)     // Copies the accumulator to a strip of scratch space.
  | emit(Size, Flip)    // XORs the accumulator with a word, to make a strip of the answer.

pub spec type Place = accumulator | strip(Area, Int) | answer(Int)

// What the steps leave in one column of a place, given the operands' bits in that column. It's none
// if that depends on anything else, such as what an earlier tile or a freed block left behind.
pub spec fn bit_after(steps: [Step], bits: OperandBits, place: Place) -> Bool? {
  last = steps.last() else {
    return match place {
      :strip(:first, bit) => bits.first.get(bit)
      :strip(:second, bit) => bits.second.get(bit)
      :strip(:third, bit) => bits.third.get(bit)
      :strip(:scratch, 0) => false
      else => none
    }
  }

  earlier = steps[..steps.size - 1]
  match last {
    :load(x) if place == :accumulator => flipped(bit_after(earlier, bits, x.place()), x.flip)
    :vote(x, y) if place == :accumulator => voted(
      bit_after(earlier, bits, :accumulator),
      flipped(bit_after(earlier, bits, x.place()), x.flip),
      flipped(bit_after(earlier, bits, y.place()), y.flip),
    )
    :save(strip) if place == :strip(:scratch, strip) => bit_after(earlier, bits, :accumulator)
    :emit(bit, mask) if place == :answer(bit) =>
      flipped(bit_after(earlier, bits, :accumulator), mask)
    else => bit_after(earlier, bits, place)
  }
}

pub spec fn Input.place(self) -> Place { :strip(@area, @strip) }

pub spec fn flipped(bit: Bool?, mask: Flip) -> Bool? { (try bit) != (mask != 0) }

spec fn voted(a: Bool?, b: Bool?, c: Bool?) -> Bool? { Int(try a) + Int(try b) + Int(try c) >= 2 }

// Whether the step names only strips that the operands, the scratch space and the answer have.
pub spec fn Step.fits(self, widths: OperandWidths, scratch: Int, answer: Int) -> Bool {
  match self {
    :load(x) => x.fits(widths, scratch)
    :vote(x, y) => x.fits(widths, scratch) and y.fits(widths, scratch)
    :save(strip) => strip < scratch
    :emit(bit, _) => bit < answer
  }
}

pub spec fn Input.fits(self, widths: OperandWidths, scratch: Int) -> Bool {
  @strip < match @area {
    :first => widths.first
    :second => widths.second
    :third => widths.third
    :scratch => scratch
  }
}

// Steps never write to an operand, or to the strip of zeros.
pub proof fn inputs_are_kept(steps: [Step], bits: OperandBits) {
  claim every bit: Size {
    bit_after(steps, bits, :strip(:first, bit)) == bits.first.get(bit)
      and bit_after(steps, bits, :strip(:second, bit)) == bits.second.get(bit)
      and bit_after(steps, bits, :strip(:third, bit)) == bits.third.get(bit)
  }

  claim bit_after(steps, bits, :strip(:scratch, 0)) == false

  if steps.size > 0 { inputs_are_kept(steps[..steps.size - 1], bits) }
}
