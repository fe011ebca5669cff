import system { FakeLog, FakeStdout }

test "the demo lists the shared faces, and tells the three annexes apart" {
  var stdout = FakeStdout.new()
  code = with Console = edit stdout, Log = FakeLog.new() { main() }
  expect code == 0
  expect stdout.out.utf8_lossy().lines() == [
    "Shop and West Flat share a face:",
    "  (0.0, 8000.0, 3000.0) (0.0, 0.0, 3000.0) (6428.6, 0.0, 3000.0) (5285.7, 8000.0, 3000.0)",
    "Shop and East Flat share a face:",
    "  (6428.6, 0.0, 3000.0) (12000.0, 0.0, 3000.0) (12000.0, 8000.0, 3000.0) (5285.7, 8000.0, 3000.0)",
    "West Flat and East Flat share a face:",
    "  (6428.6, 0.0, 6535.7) (6428.6, 0.0, 3000.0) (5285.7, 8000.0, 3000.0) (5285.7, 8000.0, 6940.5)",
    "An annex from x = 12001 and Shop stand apart",
    "An annex from x = 12000 and Shop share a face:",
    "  (12000.0, 8000.0, 0.0) (12000.0, 0.0, 0.0) (12000.0, 0.0, 3000.0) (12000.0, 8000.0, 3000.0)",
    "An annex from x = 11999 and Shop overlap",
  ]
}
