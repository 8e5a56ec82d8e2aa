test "the longest marker is found wherever its line is cut" {
  marker = "<" + "=".repeat(62) + ">"
  line = "before {marker} after\n".bytes
  cut = each(0..line.size)
  var search = Search()
  search.add(["other", marker], line[..cut])
  expect search.is_found == (cut >= 7 + 64)

  search.add(["other", marker], line[cut..])
  expect search.is_found
}

test "a search by parts agrees with a search of the whole line" (parts: List<List<Bool>>) {
  var search = Search(), line = List<u8>()
  for part in parts {
    bytes: List<u8> = part.map(is_a => if is_a { u8('a') } else { u8('b') })
    search.add(["abba", "bbb"], bytes)
    line.extend(bytes)
    expect search.is_found == (line.contains("abba") or line.contains("bbb"))
  }
}
