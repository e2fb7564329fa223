import system { FakeLog, FakeStdout }

test "the demo prints its tour" {
  var stdout = FakeStdout.new()
  code = with Console = edit stdout, Log = FakeLog.new() { main() }
  expect code == 0
  expect stdout.out.utf8_lossy().lines() == [
    "Ca·mi·ˈnan·te, ˈson tus ˈhue·llas (8)",
    "el ca·ˈmi·no‿ y ˈna·da ˈmás (7)",
    "a·ˈmī·cus: light heavy heavy",
    "ˈdo·mi·nus: light light heavy",
    "ma·ˈgis·ter: light heavy heavy",
    "'Kau-nis 'kan-san-e-dus-ta-ja 'ja strutsi",
    `strutsi: "str" can't open a syllable`,
  ]
}
