test "records are numbered from 1, and one that's repeated keeps its link" {
  var records = Records.new()
  expect records.link_for("b") == 1
  expect records.link_for("") == 2
  expect records.link_for("b") == 1
  expect records.size() == 2
  expect records.record(1) == "b".bytes and records.record(2).is_empty()
}
