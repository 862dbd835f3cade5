// Why counting newcomers and others apart gives the count of both.
part of numbering

proof fn Numbering.count_in_parts(self, row: Int) {
  require row >= 0
  claim @plain_count(row)
    == @old_count()
      + @newcomer_cases[..min(row, @newcomer_cases.size)].sum()
      + @other_rows.count(other => other < row)

  if row > 0 { @count_in_parts(row - 1) }
}

proof fn Numbering.others_before(self, row: Int, count: Int) {
  require 0 <= count <= @other_rows.size,
    every i, other in @other_rows { (i < count) == (other < row) }
  claim @other_rows.count(other => other < row) == count
}
