const small = Layout { columns: 64, rows: 8, compute_rows: 4 }

fn at(section: Int, index: Int) -> Row { Row { section, index } }

test "commands inside one section are accepted" {
  expect small.refusal(2, :copy_row(at(1, 0), at(1, 7))) is none
  expect small.refusal(2, :invert(at(0, 5), at(0, 5))) is none
  expect small.refusal(2, :majority(at(1, 4), at(1, 1), at(1, 2))) is none
}

test "any one row from another section is enough for a refusal" {
  expect small.refusal(2, :copy_row(at(0, 5), at(1, 5))) == :different_sections
  expect small.refusal(2, :invert(at(1, 5), at(0, 6))) == :different_sections

  odd_one = each(0..3)
  rows = List.filled_by(3, i => at(Int(i == odd_one), 1 + i))
  expect small.refusal(2, :majority(rows[0], rows[1], rows[2])) == :different_sections
}

test "each other refusal has its own reason" {
  expect small.refusal(2, :copy_row(at(2, 5), at(2, 6))) == :no_such_row
  expect small.refusal(2, :copy_row(at(0, 8), at(0, 6))) == :no_such_row
  expect small.refusal(2, :invert(at(0, 0), at(0, 0))) == :writes_zero_row
  expect small.refusal(2, :majority(at(0, 1), at(0, 2), at(0, each(0, 5)))) == :not_compute_rows
  expect small.refusal(2, :majority(at(0, 1), at(0, 2), at(0, 1))) == :repeated_row
}
