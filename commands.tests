const first = Row { section: 0, index: 9 }
const second = Row { section: 1, index: 2 }
const last = Row { section: 1023, index: 1023 }

test "the format, worked by hand" {
  expect Command.copy_row(first, second).encode() == 0x1_00009_00402_00000
  expect Command.invert(last, first).encode() == 0x2_fffff_00009_00000
  expect Command.majority(first, second, last).encode() == 0x3_00009_00402_fffff
}

test "a word with an unknown opcode or a stray third row is no command" {
  expect decode(each(0, 0x4_00001_00002_00003, u64.max_value())) is none
  expect decode(0x1_00009_00402_00001) is none
  expect decode(0x2_00009_00402_80000) is none
}

test "a command prints its rows as section:index" {
  expect "{Command.copy_row(first, second)}" == "copy 0:9 to 1:2"
  expect "{Command.invert(first, first)}" == "invert 0:9 to 0:9"
  expect "{Command.majority(first, second, last)}" == "majority 0:9 1:2 1023:1023"
}

test "a program for many sections is each command moved to each section" (program: List<Command>) {
  sections = each(0, 1, 2, max_sections)
  var expected = List<u64>()
  for section in 0..sections {
    for command in program { expected.push(command.in_section(section).encode()) }
  }

  expect encode_in_sections(program, sections) == expected
}
