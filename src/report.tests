import ./fixtures { show_of }

test "the changes line up, and a lamp that's left alone takes no room" {
  written = """
    lamp 月 10
    lamp a-very-long-name 10
    0:01 light L1 月=50 a-very-long-name=9 wash=70 "x"
    10:00 sound Sound2 a.raw "x"
    11:00 end
    """
  revised =
    written.replace("=50", "=40/1.05").replace("=70", "=70/0.5").replace("raw", "raw level -2")
  expected = """
     0:01.00  L1      月     level 50 -> 40%, fade 0 -> 1.05 s
     0:01.00  L1      wash   fade 0 -> 0.5 s
    10:00.00  Sound2  a.raw  level 0 -> -2 dB\n
    """
  expect changes(show_of(written), show_of(revised)) == expected
}
