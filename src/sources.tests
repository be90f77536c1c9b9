import system { FakeDisk }

with Fs, Disk, FileInfo, FileControl = FakeDisk.new()

test "a source that changes while it's read is refused" {
  io.save("x.mp3", "a notice")
  check("x.mp3")
  expect read_with(
    "x.mp3",
    _ => io.open_to_write("x.mp3").write_at(0, "a longer notice"),
  ) fails io.Error { reason: :changed, .. }
}
