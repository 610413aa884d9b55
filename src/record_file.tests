import ./trees { Tree }

test "the file has a line for each process, whatever its name" {
  var tree = Tree.of("run.sh", :exited)
  tree.add(:child(0), "date", :uncollected)
  tree.add(:orphan, "a\tb\nc")
  rows = contents(tree.entries).lines()
  expect rows[..3] == [
    "pid\tparent\tgeneration\tstatus\tprogram",
    "100\tnone\t1\texited\trun.sh",
    "101\t100\t2\tuncollected\tdate",
  ]

  expect rows.size == 4
    and rows[3].starts_with("102\tunseen\t2\tlive\t")
    and rows[3].count("\t") == 4
}
