test read_content {
  "-0.25"          => :weight(-0.25)
  "\t400.5  # lid" => :weight(400.5)
  "400#-1"         => :weight(400)
  ""               => :blank
  "  # 400"        => :blank
  "#N/A"           => :refused(:unspaced_comment)
  "\r#1 400"       => :refused(:unspaced_comment)
  "400 401"        => :refused(:unreadable)
  "400,5"          => :refused(:unreadable)
  "- 3"            => :refused(:unreadable)
  "\u{2212}3"      => :refused(:unreadable)
  "400.0000000001" => :refused(:unreadable)
  "9223372037"     => :refused(:unreadable)
  "400\r401"       => :refused(:run_together)
  "# lid\r400"     => :refused(:run_together)
  "\r400 # lid\r"  => :weight(400)
}

test "only a comment may have bytes that aren't UTF-8" {
  expect read_content(['4', '#', 0xe9]) == :weight(4)
  expect read_content(['4', 0xe9]) == :refused(:unreadable)
}

test "a comment may have a byte that's only part of a line ending" {
  expect read_content("4 # \u{c5}sa") == :weight(4)         // Its second byte is U+0085's too.
  expect read_content(['4', '#', 0x85, '5']) == :weight(4)  // That's "…" in Windows-1252.
}

test "`#` begins a comment line only before a space, a tab or the line's end" {
  // A CR is what's left over from a line that ends with LF CR or with CR CR LF.
  start = each("#", " #", "\t#", " \t #", "\r#")
  expect read_content(start) is :blank and read_content(start + "\r") is :blank
  for byte in 0..=255 {
    content = read_content(concat([start, [u8(byte)], "380"]))
    expect (content is :blank) == (byte == ' ' or byte == '\t')
    expect content is not :weight(_)
  }
}
