import system { FakeLog, FakeStdout }

test "the clinic goes in Bridge, and more go in Cross and Fell" {
  var stdout = FakeStdout.new()
  code = with Console = edit stdout, Log = FakeLog.new() { main() }
  expect code == 0
  expect stdout.out.utf8_lossy() == """
    Ash: 8600 km for everyone, and 22 km from Fell
    Bridge: 8000 km for everyone, and 18 km from Fell
    Cross: 15500 km for everyone, and 12 km from Fell
    Dale: 11450 km for everyone, and 21 km from Fell
    Edge: 24250 km for everyone, and 17 km from Fell
    Fell: 37700 km for everyone, and 22 km from Ash

    The clinic goes in Bridge:
      Bridge
        Ash
        Cross
          Edge
          Fell
        Dale

    Ash-Bridge joins 900 to 1050: 945000 pairs
    Bridge-Cross joins 1600 to 350: 560000 pairs
    Dale-Bridge joins 400 to 1550: 620000 pairs
    Cross-Edge joins 1850 to 100: 185000 pairs
    Cross-Fell joins 1900 to 50: 95000 pairs

    With a clinic in Ash and money for one more, build in Cross, and the longest journey is 12 km.
    To bring everyone within 10 km, build in Cross and Fell, and the longest journey is 7 km.
    The clinic in Ash serves 1600 people:
      Ash, 0 km away
      Bridge, 4 km away
      Dale, 7 km away
    The clinic in Cross serves 300 people:
      Cross, 0 km away
      Edge, 5 km away
    The clinic in Fell serves 50 people:
      Fell, 0 km away

    """
}
