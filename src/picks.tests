fn Picks.written_out(self) -> Text {
  var indexes = List<Text>()
  @visit(index => indexes.push("{index}"))
  "{@count()}: {indexes.join(" ")}"
}

fn expanded(text: Str) -> Text? { Picks.read(text)?.written_out() }

test expanded {
  "3"                                => "1: 3"
  "2-4"                              => "3: 2 3 4"
  "1-9/3"                            => "3: 1 4 7"
  "5,0-1,5"                          => "4: 5 0 1 5"
  "4294967295"                       => "1: 4294967295"
  "4294967294-4294967295/4294967295" => "1: 4294967294"
}

test "malformed picks are refused" {
  text = each("", "x", "-1", "1-", "3-2", "1,", "1/2", "0-4/0", "0-4/", "1-2-3", " 1", "4294967296")
  expect expanded(text) is none
}

expect Picks.read("8,0-6/2")?.only([1, 2, 6, 8]).written_out() == "3: 8 2 6"

expect Picks.read("4,0-5/2,4")?.flags(6) == [true, false, true, false, true, false]
