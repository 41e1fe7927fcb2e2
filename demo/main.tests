import system { FakeLog, FakeStdout }

test "the demo tags its visitors and lists two labels" {
  var stdout = FakeStdout.new()
  code = with Console = edit stdout, Log = FakeLog.new() { main() }
  expect code == 0
  expect stdout.out.utf8_lossy() == """
    195 bytes, with 7-bit links
    203.0.113.70 is eu acme, like all of 203.0.113.64/26
    203.0.113.200 is us acme, like all of 203.0.113.128/25
    2001:db8::1 is eu bolt, like all of 2001:db8::/32
    192.0.2.1 is unknown, like all of 192.0.0.0/6
    us acme: [203.0.113.0/26, 203.0.113.128/25]
    all of eu: [198.51.100.0/24, 203.0.113.64/26, 2001:db8::/32]

    """
}
