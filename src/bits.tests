test "transposing puts each bit across the diagonal" (before: [u64; 64]) {
  var after = before
  transpose(edit after)
  for row in 0..64 {
    for column in 0..64 {
      expect (after[row] >> column) & 1 == (before[column] >> row) & 1
    }
  }
}
