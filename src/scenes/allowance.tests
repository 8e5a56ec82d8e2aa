// What a log keeps once it outgrows its allowance: the opening, the ending and long lines.
import server/scenarios { kill, start }
import ../main { with_server }
import ./calls { append, create, lines, listing, piece_sizes, send }
import ./samples { bar, short_lines }

test "a log that outgrows its allowance keeps its opening and its ending" with scenarios {
  with_server(() => {
    _ = create(`{"allowance":12,"opening_bytes":4}`)
    _ = append(0, "aa\nbb\ncc\ndd\n")
    expect listing(lines()) == "1:aa\n2:bb\n3:cc\n4:dd\n"

    expect append(12, "e").int_at("kept_bytes") == 10
    expect listing(lines()) == "1:aa\n[2-2]3:cc\n4:dd\n5:e"

    _ = append(13, "e\nff\n")
    expect listing(lines()) == "1:aa\n[2-3]4:dd\n5:ee\n6:ff\n"

    inside = lines("from=3&limit=1")
    expect inside.json_at("entries")
      == `[{"type":"gap","first_line":2,"last_line":3,"offset":3,"size":6,"error_lines":0}]`
    expect inside.int_at("next") == 4
    expect listing(lines("from=4&limit=1")) == "4:dd\n"
  })
}

test "a resent piece is checked against the bytes that survive, and restores none" with scenarios {
  with_server(() => {
    _ = create(`{"allowance":12,"opening_bytes":4}`)
    _ = append(0, "aa\nbb\ncc\ndd\nee\nff\n")
    for piece in ["aa\nbb\ncc\ndd\n", "aa\nXXXXXXdd\n"] { expect append(0, piece).status() == 200 }
    for piece in ["aaXbb\ncc\ndd\n", "aa\nbb\ncc\nXd\n"] { expect append(0, piece).status() == 409 }
    expect listing(lines()) == "1:aa\n[2-3]4:dd\n5:ee\n6:ff\n"
  })
}

test "a line that's too long to keep is dropped whole, and still has its number" with scenarios {
  with_server(() => {
    _ = create(`{"allowance":12,"opening_bytes":4}`)
    _ = append(0, "aa\nlong long")
    expect listing(lines()) == "1:aa\n2:long long"

    _ = append(12, " long")
    expect listing(lines()) == "1:aa\n[2-2]" and lines().int_at("next") == 2

    _ = append(17, "er\ncc\n")
    expect listing(lines()) == "1:aa\n[2-2]3:cc\n"
  })
}

// The opening is the first short line, so the ending's room is 36 bytes, and a line may push out
// others for its first 26.
const small_policy = `{"allowance":40,"opening_bytes":4,"ending_bytes":20,"context_lines":1}`

// How `listing` shows `short_lines(first, last)`.
fn listed(first: Int, last: Int) -> Text {
  var shown = ""
  for number in first..=last { shown.add("{number}:{short_lines(number, number)}") }
  shown
}

test "a line that's too long to keep leaves the lines just before it" with scenarios {
  piece_size = piece_sizes()
  with_server(() => {
    _ = create(small_policy)
    kept_bytes = send(short_lines(1, 12) + bar(100), piece_size)
    read = lines()
    expect listing(read) == "1:001\n[2-10]{listed(11, 12)}[13-13]" and kept_bytes == 12
    expect read.int_at("entries.4.offset") == 48 and read.int_at("entries.4.size") == 100

    refused = append(45, "y")
    expect refused.status() == 409 and refused.text_at("error") == "contradiction"
    expect append(50, "y").status() == 200 and lines().body == read.body
  })
}

test "the ending keeps its gaps through a restart, and its lines are later dropped in turn"
    with scenarios {
  piece_size = piece_sizes()
  with_server(() => {
    _ = create(small_policy)
    _ = send(short_lines(1, 12) + bar(100), piece_size)
    kill()
    start([])

    expect send("\n" + short_lines(14, 20), piece_size) == 40
    expect listing(lines()) == "1:001\n[2-10]{listed(11, 12)}[13-13]{listed(14, 20)}"
    expect lines().int_at("entries.4.size") == 101

    _ = send(short_lines(21, 21), piece_size)
    expect listing(lines()) == "1:001\n[2-11]12:012\n[13-13]{listed(14, 21)}"
  })
}

test "one piece can end a dropped line, and push out the lines on both sides of it" with scenarios {
  with_server(() => {
    _ = create(small_policy)
    _ = send(short_lines(1, 12) + bar(100), 1000)
    expect send("{bar(50)}\n{short_lines(14, 30)}", 1000) == 40
    expect listing(lines()) == "1:001\n[2-21]{listed(22, 30)}"
  })
}

test "a long line stays just if it fits without pushing out anything more" with scenarios {
  piece_size = piece_sizes()
  (short, size, kept_bytes, expected) = each(
    (12, 27, 40, "1:001\n[2-10]{listed(11, 12)}13:{bar(27)}\n"),
    (12, 28, 12, "1:001\n[2-10]{listed(11, 12)}[13-13]"),
    (2, 31, 40, "{listed(1, 2)}3:{bar(31)}\n"),
    (2, 32, 8, "{listed(1, 2)}[3-3]"),
  )

  with_server(() => {
    _ = create(small_policy)
    expect send("{short_lines(1, short)}{bar(size)}\n", piece_size) == kept_bytes
    expect listing(lines()) == expected

    last = lines("from=-1")
    if last.text_at("entries.0.type") == "gap" { expect last.int_at("entries.0.size") == size + 1 }
  })
}

test "a passage leaves the ending less room for the long lines after it" with scenarios {
  piece_size = piece_sizes()
  with_server(() => {
    _ = create(small_policy)
    output = "{short_lines(1, 12)}{bar(100)}\nERROR\n{short_lines(15, 19)}{bar(100)}\n"
    expect send(output, piece_size) == 22
    expect listing(lines()) == "1:001\n[2-13]14:ERROR\n15:015\n[16-17]{listed(18, 19)}[20-20]"
  })
}

test "an error that's too long to keep is counted in its gap, and leaves the lines before it"
    with scenarios {
  piece_size = piece_sizes()
  with_server(() => {
    _ = create(small_policy)
    _ = send("{short_lines(1, 12)}{bar(100)}ERROR\n", piece_size)
    read = lines()
    expect listing(read) == "1:001\n[2-10]{listed(11, 12)}[13-13]"
    expect read.int_at("entries.4.size") == 106 and read.int_at("entries.4.error_lines") == 1
  })
}
