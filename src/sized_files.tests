import system { FakeDisk }
import ./faults { BadInput }

with Fs, Disk, FileInfo, FileControl = FakeDisk.new()

test "cores give up on a bad row with no end in sight" {
  size = 100_000
  io.save("in", "x\r".repeat(size / 2))
  var buffer = List<u8>()
  expect SizedFile { file: io.open("in"), size }.read_rows(
    0,
    100,
    ',',
    edit buffer,
  ) fails BadInput { reason: :bare_cr, .. }
  expect buffer.size < size / 10
}
