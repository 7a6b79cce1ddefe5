import system { FakeLog, FakeStdout }

test "the road is one region, and the island is inside the lake" {
  var stdout = FakeStdout.new()
  code = with Console = edit stdout, Log = FakeLog.new() { main() }
  expect code == 0
  expect stdout.out.utf8_lossy().lines() == [
    "0: land, area 29, M0,0 7,0 7,1 8,1 8,2 9,2 9,3 10,3 10,5 0,5Z M1,1 1,4 6,4 6,1Z",
    "  3: water, area 13, M1,1 6,1 6,4 1,4Z M2,2 2,3 4,3 4,2Z",
    "    4: land, area 2, M2,2 4,2 4,3 2,3Z",
    "1: road, area 3, M7,0 8,0 8,1 9,1 9,2 10,2 10,3 9,3 9,2 8,2 8,1 7,1Z",
    "2: land, area 3, M8,0 10,0 10,2 9,2 9,1 8,1Z",
    "0 and 1 share 6 sides",
    "0 and 3 share 16 sides",
    "1 and 2 share 4 sides",
    "3 and 4 share 6 sides",
    "painted back exactly: true",
  ]
}
