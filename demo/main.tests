import system { FakeStdout }

test "the demo shows each kind of answer" {
  var stdout = FakeStdout.new()
  code = with Console = edit stdout { main() }
  expect code == 0
  expected = """
    == Six boxes
      tin fits in tube, tray, crate, chest, trunk
      tube fits in crate, trunk
      tray fits in chest, trunk
    Each box fits in those that are above it and to its right:
      |            crate
      |                        trunk
      |      tube
      |                              chest
      |                  tray
      |tin
    == A ring of six
      tin fits in tube, trunk
      tray fits in tube, crate
      chest fits in crate, trunk
    No two measures explain that. In each other pair, one box is narrower but taller:
      suppose tube is narrower than chest
      then tin is narrower than chest, as tube and tin nest
      then tin is narrower than crate, as chest and crate nest
      then tin is narrower than tray, as crate and tray nest
      then trunk is narrower than tray, as tin and trunk nest
      then trunk is narrower than tube, as tray and tube nest
      then chest is narrower than tube, as trunk and chest nest
    == A ring of five
    These pairs can't all be right:
      suppose tray fits in crate
      then tray fits in tube, as crate and tube don't nest
      then tin fits in tube, as tray and tin don't nest
      then tin fits in chest, as tube and chest don't nest
      then crate fits in chest, as tin and crate don't nest
      then crate fits in tray, as chest and tray don't nest
    """
  expect stdout.out.utf8_lossy() == "{expected}\n"
}
