test tidied {
  ""                                => ""
  " \t\u{a0}"                       => ""
  "DFG 4471"                        => "DFG 4471"
  "\u{a0}DFG \t\u{202f}4471  b\r\n" => "DFG 4471 b"
  "dfg4471 Förderung"               => "dfg4471 Förderung"
}

test "tidying keeps everything else, and tidying again changes nothing" (typed: Text) {
  tidy = tidied(typed)
  expect tidied(tidy) == tidy and tidy.char_count() <= typed.char_count()
  expect tidy.bytes.filter(c => c is '!'..='~') == typed.bytes.filter(c => c is '!'..='~')
}
