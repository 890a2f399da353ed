import system { FakeDisk }

with Fs, Disk, FileInfo, FileControl = FakeDisk.new()

test "a file that's written to between two reads isn't mixed with its old self" {
  io.save("module", List.filled(min_size_on_disk, u8(7)))
  source = Source.open("module")
  expect source.read(10, 12, zeros: 1) == [7, 7, 0]

  io.open_to_write("module").add([8])
  expect source.read(10, 12) fails Changed {}
}
