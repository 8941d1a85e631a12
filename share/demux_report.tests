test "a project's libraries are added up across lanes, and every other read is unassigned" {
  text = """
    Lane,SampleID,Index,# Reads,# Perfect Index Reads
    1,P1_lib1,AACCGGT,100,99
    1,p1-lib2,AACCGTT,20,19
    1,P12_lib1,TTCCGGA,7,7
    1,Undetermined,,5,5
    2,P1,AACCGGT,3,3
    2,P2,GGCCAAT,0,0
    2,Undetermined,,4,4
    """
  expect parse(text, ["P2", "P1", "P3"]) == Report {
    received: [0, 123, none],
    unassigned: 16,
    other_samples: ["P12_lib1", "Undetermined"],
  }
}

test "a report may come from a spreadsheet" {
  text = each("\u{feff}Sample;Reads\r\nP1;1500\r\n;\r\n", "Sample\tReads\nP1\t1,500\n")
  expect parse(text, ["P1"]) == Report { received: [1_500], unassigned: 0, other_samples: [] }
}

test "a report that can't be read in full isn't read at all" {
  for (text, why) in [
    ("", "needs columns"),
    ("Lane,Yield\n1,5", "needs columns"),
    ("Sample,Reads\n\"P1,5", "isn't a CSV"),
    ("Sample,Reads\nP1,5\nP2,1.500", "count for P2"),
    ("Sample,Reads\nP1,5\nP2", "count for P2"),
    ("Sample,Reads\nP9,5", "No sample"),
    ("Sample,Reads\nP1,1000B\nP1,1", "too many"),
  ] {
    expect parse(text, ["P1", "P2"]) fails e and e.message.contains(why)
  }
}
