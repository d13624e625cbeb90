// The table of scores and the totals, on the example.
import system { FakeDisk }
import ./examples { example }
import ./screen { Screen }

with Fs, Disk, FileInfo, FileControl = FakeDisk.new()

test "each score is set beside the one intended, and the times are totaled" {
  screen = Screen(example, 80, 40)
  expect screen.line("points ·") == "g.json 100 points · 4 of 6 as intended · judging 14.068 s"
  expect screen.line("A  model") == "A model.cpp 100 100 ✓ 1.572 s"
  expect screen.line("B  sqrt") == "B sqrt.cpp 100 50 ✗ 50 over 6.700 s"
  expect screen.line("D  brute") == "D brute.py 20 20 ✓ 2.869 s random-m"
}
