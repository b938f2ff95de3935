// Lemmas about batches of commands.
part of machine

// Commands that the layout allows in one section are allowed in each, and count the same there.
internal proof fn repeated_batch(
  layout: Layout,
  program: [Command],
  counts: Activations,
  sections: SectionCount,
) {
  require every command in program { layout.allows(1, command) }
  require counts.are_those_of(program.map(command => command.encode()))

  spec words = commands.in_sections(program, sections)
  claim layout.allows_all(sections, words)
  claim words.count(word => commands.decode(word) is some(:copy_row(_, _)))
    == sections * counts.copies
  claim words.count(word => commands.decode(word) is some(:invert(_, _)))
    == sections * counts.inversions
  claim words.count(word => commands.decode(word) is some(:majority(_, _, _)))
    == sections * counts.majorities

  if sections > 0 { repeated_batch(layout, program, counts, sections - 1) }
}
