import ./fake { FakeKernel, command, stranger }

with Kernel = FakeKernel.new()

fn traced(trace: Trace) -> Traced {
  :traced(member, _) = trace else panic("it wasn't traced")
  member
}

test "the command, its child and its orphan are traced, and a stranger isn't" {
  child = Kernel.fork(command)
  orphan = Kernel.fork(child)
  root = traced(own_child(command))
  expect traced(root.child(child)).id.pid == child
  Kernel.exit(child)
  expect traced(own_child(orphan)).id.pid == orphan
  expect own_child(stranger) is :lost and root.child(stranger) is :lost
}

test "a stranger who takes over a member's pid brings no children into the run" {
  pid = Kernel.fork(command)
  member = traced(traced(own_child(command)).child(pid))
  Kernel.exit(pid)
  Kernel.wait(command)
  expect Kernel.fork(stranger) == pid
  expect member.inspect() is :replaced
  expect member.child(Kernel.fork(pid)) is :lost
}

test "a child that can't be read is reported, and not traced" {
  root = traced(own_child(command))
  pid = Kernel.fork(command)
  Kernel.hide(pid)
  expect root.child(pid) is :hidden
}
