// The six parcels that the worked examples in picking, corrections and trimming share.
import rowmem { Memory, Numbers, constant }

pub const weights: List<u64> = [29_900, 1_290, 30_550, 31_000, 500, 31_000]

// `over` is the test that picks the overweight parcels.
pub data Parcels { weight: Numbers, volumetric: Numbers, zone: Numbers, over: Numbers }

pub fn six_parcels() -> (Memory, Parcels) {
  var memory = Memory.new(6)
  weight = memory.store(weights, 15)
  volumetric = memory.store([12_000, 4_000, 40_000, 31_000, 0, 9_000], 16)
  zone = memory.store([2, 0, 4, 1, 0, 6], 3)
  over = memory.compare(weight, :greater, constant(30_000)).numbers
  (memory, Parcels { weight, volumetric, zone, over })
}
