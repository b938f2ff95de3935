// Finds the overweight parcels among five million, without reading their weights out of the memory.
import random
import rowmem { Memory, constant }
import rowmem/commands

const parcel_count = 5_000_000
const limit_grams = 30_000

fn main() { report(parcel_count) }

fn report(count: Size) {
  var rng = random.new(1), memory = Memory.new(count)
  contents = memory.store(List.filled_by(count, _ => u64(rng.between(100, 31_000))), 15)
  packaging = memory.store(List.filled_by(count, _ => u64(rng.between(20, 2_000))), 11)

  // The sum has one more bit than the contents, so that it can't wrap.
  gross = memory.add(contents, packaging, 16)
  overweight = memory.compare(gross.numbers, :greater, constant(limit_grams))

  found = memory.count(overweight.numbers)
  Console.print("{found.with_commas()} of {count.with_commas()} parcels are over {limit_grams} g.")
  Console.print("Adding took {gross.activations}.")
  Console.print("Comparing took {overweight.activations}.")

  Console.print("The addition began with these commands:")
  for word in gross.commands.first_items(5) {
    Console.print("  {word.hex(16)}  {commands.decode(word) else panic("the memory ran it")}")
  }
}
