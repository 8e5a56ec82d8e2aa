test "the longest marker is found wherever its line is cut" {
  marker = "<" + "=".repeat(62) + ">"
  line = "before {marker} after\n".bytes
  cut = each(0..line.size)
  var scan = MarkerScan()
  scan.add(["other", marker], [], line[..cut])
  expect scan.is_error() == (cut >= 7 + 64)

  scan.add(["other", marker], [], line[cut..])
  expect scan.is_error()
}

test "a scan by parts agrees with a scan of the whole line" (parts: List<List<Bool>>) {
  var scan = MarkerScan(), line = List<u8>()
  for part in parts {
    bytes: List<u8> = part.map(is_a => if is_a { u8('a') } else { u8('b') })
    scan.add(["abba", "bbb"], [], bytes)
    line.extend(bytes)
    expect scan.is_error() == (line.contains("abba") or line.contains("bbb"))
  }
}

test "the longest ignore marker is found wherever its line is cut, on either side of the error" {
  marker = "<" + "=".repeat(62) + ">"
  line = each("ERROR {marker} after\n", "first {marker} ERROR\n")
  cut = each(0..line.size)
  var scan = MarkerScan()
  scan.add(["ERROR"], ["other", marker], line.bytes[..cut])
  expect scan.is_error() == (line.starts_with("ERROR") and 5 <= cut < 6 + 64)

  scan.add(["ERROR"], ["other", marker], line.bytes[cut..])
  expect not scan.is_error()
}
