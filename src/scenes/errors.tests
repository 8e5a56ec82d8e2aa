// Which lines are errors, and the passages that are kept around them.
import json
import server/scenarios { kill, start }
import ../main { with_server }
import ./calls { append, create, found, lines, listing, piece_sizes, search, send }
import ./samples { bar, retry_output, retry_policy }

test "a line that contains a marker is an error, even if the marker came in two pieces"
    with scenarios {
  with_server(() => {
    expect create(`{"error_markers":[""]}`).status() == 400
    expect create(`{"error_markers":["a\nb"]}`).status() == 400
    _ = create(`{"error_markers":["FAIL","panic:"]}`)
    expect append(0, "ERROR FA\nIL\nx pan").int_at("error_lines") == 0
    expect append(17, "ic: FAIL").int_at("error_lines") == 1

    read = lines()
    expect [0, 1, 2].map(at => read.json_at("entries.{at}.is_error")) == ["false", "false", "true"]
  })
}

test "a gap counts its errors, even one whose marker came after its line was dropped"
    with scenarios {
  with_server(() => {
    _ = create(`{"allowance":12}`)
    _ = append(0, "ERROR in a long line\nanother long line, ERR")
    expect lines().int_at("entries.0.error_lines") == 1

    _ = append(43, "OR\nok\n")
    expect listing(lines()) == "[1-2]3:ok\n" and lines().int_at("entries.0.error_lines") == 2
  })
}

// Appends each word as a line, to a log whose errors are marked by "!", and lists what survives.
// There are 3 bytes for the opening and 3 for the ending, and a line of context.
fn survivors(allowance: Int, words: Str) -> Text {
  _ = create(
    json.object()
      .put("allowance", allowance)
      .put("opening_bytes", 3)
      .put("ending_bytes", 3)
      .put("context_lines", 1)
      .put("error_markers", ["!"])
      .finish()
  )

  var offset = 0
  for word in words.words() { offset = append(offset, "{word}\n").int_at("size") }
  listing(lines()).replace("\n", " ")
}

test "the passages around errors are kept, and the ending gets the room that they leave"
    with scenarios {
  with_server(() => {
    expect survivors(18, "aa bb cc d! ee ff gg hh ii") == "1:aa [2-2]3:cc 4:d! 5:ee [6-7]8:hh 9:ii "
  })
}

test "when passages compete, the earliest is kept" with scenarios {
  with_server(() => {
    expect survivors(15, "aa bb cc d! ee ff g! hh ii") == "1:aa [2-2]3:cc 4:d! 5:ee [6-8]9:ii "
    expect lines().int_at("entries.5.error_lines") == 1
  })
}

test "passages that overlap share their lines" with scenarios {
  with_server(() => {
    expect survivors(18, "aa b! cc d! ee ff gg hh") == "1:aa 2:b! 3:cc 4:d! 5:ee [6-7]8:hh "
  })
}

test "an error survives neighbors that are too long to keep" with scenarios {
  with_server(() => {
    long = "x".repeat(20)
    expect survivors(15, "aa {long} c! {long} ee") == "1:aa [2-2]3:c! [4-4]5:ee "
  })
}

test "an error that's too long to keep leaves its room to later ones" with scenarios {
  with_server(() => {
    expect survivors(15, "aa bbbbbbbbb! cc dd e! ff gg hh") == "1:aa [2-3]4:dd 5:e! 6:ff [7-7]8:hh "
  })
}

test "an ignored line gets no passage, and an error gets context_after lines after it"
    with scenarios {
  piece_size = piece_sizes()
  with_server(() => {
    _ = create(retry_policy)
    expect send(retry_output(), piece_size) == 58
    summary = append(0, "")
    expect summary.int_at("size") == 182 and summary.int_at("error_lines") == 3

    read = lines()
    expect listing(read).replace("\n", " ")
      == "1:001 [2-8]9:009 10:ERROR a 11:011 12:012 13:013 [14-18]19:019 20:ERROR b 21:021 "
        + "[22-37]38:038 39:error 40:040 "
    expect [1, 7, 11].map(at => read.int_at("entries.{at}.error_lines")) == [0, 0, 1]
  })
}

test "an unfinished line stops being an error when an ignore marker comes, even after a restart"
    with scenarios {
  with_server(() => {
    _ = create(retry_policy)
    expect append(0, "001\nERROR re").int_at("error_lines") == 1
    expect lines().json_at("entries.1.is_error") == "true"
    expect found("errors=true") == "2* end 2"
    expect search("errors=true").json_at("entries.0.is_complete") == "false"

    kill()
    start([])
    expect append(12, "try").int_at("error_lines") == 0
    expect lines().json_at("entries.1.is_error") == "false"
    expect found("errors=true") == "end 2" and found("text=retry") == "2* end 2"
    expect search("text=retry").json_at("entries.0.is_error") == "false"
  })
}

test "a line that was dropped is ignored too, whichever of its markers came first" with scenarios {
  piece_size = piece_sizes()
  with_server(() => {
    _ = create(retry_policy)
    _ = send("ERROR{bar(100)}", piece_size)
    expect listing(lines()) == "[1-1]" and lines().int_at("entries.0.error_lines") == 1

    _ = send("retry\nretry{bar(100)}ERROR\n", piece_size)
    expect listing(lines()) == "[1-2]" and lines().int_at("entries.0.error_lines") == 0
    expect append(0, "").int_at("error_lines") == 0
  })
}
