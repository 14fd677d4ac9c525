import system { FakeLog, FakeStdout }

test "the group lands on the poster's own layer and style" {
  var stdout = FakeStdout.new()
  code = with Console = edit stdout, Log = FakeLog.new() { main() }
  expect code == 0
  expect stdout.out.utf8_lossy().trim_end() == """
    The plan:
      draft layer
      blue
      title is on draft layer
      pump is blue
      pipe is blue, points at pump
      caption points at title
      group holds pump, holds pipe, holds caption, is on draft layer
    The copied group has the sockets layer and arrow tip.
    With no connections, it's refused: these sockets have to be connected: layer
    With a layer, it adds 4 items.
    The poster:
      front layer
      orange
      group holds pump, holds pipe, holds caption, is on front layer
      pump is orange
      pipe is orange, points at pump
      caption
    Cutting the pump from the plan breaks these references:
      from group: owned
      from pipe: optional("arrow tip")
    """
}
