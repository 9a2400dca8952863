import system { FakeLog, FakeStdout }

test "the demo matches the town under one cap, and explains why it can't under another" {
  var stdout = FakeStdout.new()
  code = with Console = edit stdout, Log = FakeLog.new() { main() }
  expect code == 0
  expect stdout.out.utf8_lossy().trim_end() == """
    With no weight over 195:
      age '80+' had 0 records, and was merged with '65-79'
      age '18-39' has 380.0 of 380
      age '40-64' has 400.0 of 400
      age '65-79' + '80+' has 220.0 of 220
      region 'north' has 550.0 of 550
      region 'south' has 450.0 of 450
      weights: 185.0 195.0 182.1 91.0 126.9 91.9 128.1 0.0
      effective sample size: 6.47
    With no weight over 180:
      age '18-39' needs 380, but the caps allow at most 360
    """
}
