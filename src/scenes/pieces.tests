// Sending a log in pieces, and finishing it.
import tasks
import server/scenarios { power_loss, start }
import ../main { with_server }
import ./calls { append, client, create, encoder, finish, lines, listing, outcome }
import ./samples { bar, gzipped_hello }

test "a resent piece is appended once, even if it's cut differently" with scenarios {
  with_server(() => {
    _ = create()
    for _ in 0..2 { expect append(0, "one\ntw").int_at("size") == 6 }
    expect append(4, "two\nthr").int_at("size") == 11
    expect append(2, "e\nt").int_at("size") == 11

    summary = append(11, "")
    expect summary.int_at("lines") == 3 and summary.int_at("kept_bytes") == 11
  })
}

test "a piece that contradicts the log or leaves a hole is refused, with the size" with scenarios {
  with_server(() => {
    _ = create()
    _ = append(0, "one\ntw")
    for (offset, piece, why) in [
      (4, "tXo\n", "contradiction"),
      (0, "X", "contradiction"),
      (7, "o", "ahead"),
    ] {
      refused = append(offset, piece)
      expect refused.status() == 409 and refused.text_at("error") == why
      expect refused.int_at("size") == 6
    }

    expect append(-1, "x").status() == 400
    expect append(Int.max_value(), "x").status() == 400
    expect client("ann").post("/logs/job/bytes", "x", :text).status() == 400
    expect append(6, "").int_at("size") == 6
  })
}

test "a piece may have 1 MiB, and one with a byte more creates no log" with scenarios {
  with_server(() => {
    refused = append(0, bar(1_048_577), "create=true", id: "big")
    expect refused.status() == 413 and refused.text_at("error") == "too_large"
    expect client("eve").get("/logs/big").status() == 404
    expect append(0, bar(1_048_576), "create=true", id: "big").status() == 201
  })
}

test "an idempotency key is ignored, so each reply shows the log as it is" with scenarios {
  with_server(() => {
    keyed = client("ann").with_header("Idempotency-Key", "k1")
    expect outcome(append(0, "a\n", "create=true", id: "key", by: keyed)) == "201 growing 2"
    expect outcome(append(2, "b\n", id: "key", by: keyed)) == "200 growing 4"
    expect outcome(append(0, "a\n", "create=true", id: "key", by: keyed)) == "200 growing 4"
  })
}

test "a compressed piece is refused, so that the plain one can follow" with scenarios {
  with_server(() => {
    _ = create()
    refused = append(0, gzipped_hello(), by: encoder("gzip"))
    expect refused.status() == 415 and refused.text_at("error") == "bad_type"
    expect append(0, "hello\n", by: encoder("br")).status() == 415
    expect append(0, "").int_at("size") == 0

    expect append(0, "hello\n", by: encoder("Identity")).int_at("size") == 6

    // Only the header counts, and not what the bytes look like.
    expect append(6, gzipped_hello()).int_at("size") == 32
  })
}

// The first four name no coding, and the rest name at least one.
const encodings: List<Text> = [
  "identity", "IDENTITY", "identity, Identity", "", "gzip", "GZip", "x-gzip", "br", "zstd",
  "deflate", "unheard-of", "identity2", "identity, gzip", "gzip,identity", "identity;q=1",
]

test "whatever a piece's offset, it's taken just if it names no coding, as with a compressed finish"
    with scenarios {
  with_server(() => {
    _ = create()
    _ = append(0, "a\n")
    for at, encoding in encodings {
      is_plain = at < 4
      finished = encoder(encoding)
        .with_header("content-type", "application/json")
        .call_with_bytes("POST", "/logs/job/finish", gzipped_hello())
      expect finished.status() == if is_plain { 400 } else { 415 }

      // These are a repeat, a contradiction, a piece that's ahead, and new bytes.
      before = lines()
      size = before.int_at("size")
      for (offset, piece, status) in [
        (0, "a", 200),
        (0, "b", 409),
        (size + 1, "c", 409),
        (size, "d\n", 200),
      ] {
        reply = append(offset, piece, by: encoder(encoding))
        expect if is_plain { reply.status() == status } else { reply.body == finished.body }
      }

      expect (lines().body == before.body) == not is_plain
    }
  })
}

test "a log is finished at the size that its runner states, and then takes only repeats"
    with scenarios {
  with_server(() => {
    _ = create()
    _ = append(0, "one\ntwo")
    for size in [6, 8] { expect finish(size).text_at("error") == "wrong_size" }
    expect client("bo").post("/logs/job/finish", `{"size":7}`).status() == 403
    expect lines().text_at("status") == "growing"

    for _ in 0..2 { expect finish(7).text_at("status") == "finished" }
    expect append(4, "two").status() == 200
    expect append(4, "twX").text_at("error") == "contradiction"
    expect append(4, "two\n").text_at("error") == "finished"

    read = lines()
    expect listing(read) == "1:one\n2:two" and read.json_at("entries.1.is_complete") == "true"
    expect read.int_at("next") == 3
  })
}

test "of pieces sent to one offset at once, those that agree with the first are accepted"
    with scenarios {
  with_server(() => {
    _ = create()
    pieces = ["left\n", "left\n", "right\n"]
    statuses = simulate(only: [], () => tasks.map_index(3, i => append(0, pieces[i]).status()))
    size = append(0, "").int_at("size")
    expect (statuses == [200, 200, 409] and size == 5)
      or (statuses == [409, 409, 200] and size == 6)
  })
}

// This runs many times, with a crash, a power loss, a full disk or a failed sync at each write in
// turn. The pieces trim the log, and pin a line that an earlier piece stored.
test "whatever fails, an acknowledged piece is kept and a resend isn't appended twice"
    with scenarios {
  set_time_limit(120s)
  with_server(() => {
    _ = create(`{"allowance":20,"opening_bytes":3,"ending_bytes":3,"context_lines":1}`)
    pieces = [(0, "aa\nbb\ncc\nERR"), (12, "OR\ndd\nee\nf"), (22, "f\ngg\n")]
    replies = simulate(() => pieces.map(((offset, piece)) => append(offset, piece)))

    size = client("eve").get("/logs/job").int_at("size")
    expect [0, 12, 22, 27].has(size)
    for reply in replies {
      if reply.end is :status(200) { expect size >= reply.int_at("size") }
    }

    for (offset, piece) in pieces { expect append(offset, piece).status() == 200 }
    power_loss()
    start([])
    expect listing(lines()) == "1:aa\n[2-2]3:cc\n4:ERROR\n5:dd\n[6-7]8:gg\n"
  })
}
