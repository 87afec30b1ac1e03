import system { FakeLog, FakeStdout }

test "only the read that can leave the image gets a bounds check" {
  var stdout = FakeStdout.new()
  code = with Console = edit stdout, Log = FakeLog.new() { main() }
  expect code == 0
  expect stdout.out.utf8_lossy().trim() == """
    // 4*thread + lane is from 0 to 16777215
    same = image[((4 * thread) + lane)];
    // (4*(thread % (width // 4)) + lane)*height + thread // (width // 4) is from 0 to 16777215
    transposed = image[((((4 * (thread % (width / 4))) + lane) * height) + (thread / (width / 4)))];
    // width + 4*thread + lane is from 8 to 16781311
    below = inside(((width + (4 * thread)) + lane)) ? image[((width + (4 * thread)) + lane)] : 0;
    // (thread // (width // 4))*width + (4*thread + lane - 1) % width is from 0 to 16781303
    to_the_left = image[(((thread / (width / 4)) * width) + floor_mod((((4 * thread) + lane) - 1), width))];
    // refused: the divisor thread // (width // 4) might be zero
    """
}

test "a min and a max are written as calls" {
  x = unknown("x", -9, 9)
  expect to_c(x.add_int(1).clamp_int(0, 5)) == "min(max((x + 1), 0), 5)"
}

test "a name that's a piece of code gets parentheses, and a plain one doesn't" {
  (name, code) = each(
    ("end - start", "((2 * (end - start)) - 1)"),
    ("wide ? 8 : 4", "((2 * (wide ? 8 : 4)) - 1)"),
    ("shape[0].x", "((2 * shape[0].x) - 1)"),
  )

  expect to_c(unknown(name, 1, 100).mul_int(2).sub_int(1)) == code
}
