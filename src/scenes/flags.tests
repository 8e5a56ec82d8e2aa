// Pieces that create or finish their log, by `create=true` and `finish=true`.
import random
import tasks
import server/scenarios { power_loss, start }
import ../main { with_server }
import ./calls { append, both_flags, client, create, encoder, finish, lines, listing, outcome }
import ./samples { any_output, gzipped_hello, retry_policy }

test "a piece's flags take only true or false" with scenarios {
  with_server(() => {
    expect append(0, "a\n", "finish=true").status() == 404
    expect append(0, "a\n", "create=false").status() == 404
    expect append(0, "a\n", "finish=1").status() == 400

    _ = create()
    for flag in ["create", "finish"] {
      for value in ["", "1", "0", "on", "yes", "TRUE"] {
        refused = append(0, "a\n", "{flag}={value}")
        expect refused.status() == 400 and refused.text_at("error") == "bad_request"
      }
    }

    expect outcome(append(0, "")) == "200 growing 0"
    expect outcome(append(0, "a\n", "create=false&finish=false")) == "200 growing 2"
  })
}

test "a last piece finishes the log, whether it's new, a repeat or empty, and is safe to resend"
    with scenarios {
  (stored, offset) = each((4, 4), (6, 4), (7, 4), (7, 7))
  output = "one\ntwo"
  with_server(() => {
    _ = create()
    _ = append(0, output[..stored])
    for _ in 0..2 {
      expect outcome(append(offset, output[offset..], "finish=true")) == "200 finished 7"
    }

    read = lines()
    expect listing(read) == "1:one\n2:two" and read.json_at("entries.1.is_complete") == "true"
    expect outcome(append(4, "two\n", "finish=true")) == "409 finished 7"
    expect lines().body == read.body
  })
}

test "a last piece that's refused, as for ending before the log does, changes nothing"
    with scenarios {
  is_finished = each(false, true)
  with_server(() => {
    _ = create()
    _ = append(0, "one\ntwo")
    if is_finished { _ = finish(7) }

    before = lines()
    for (offset, piece, why) in [
      (0, "one\n", "wrong_size"),
      (6, "", "wrong_size"),
      (0, "oXe\n", "contradiction"),
      (4, "twX", "contradiction"),
      (8, "", "ahead"),
    ] {
      expect outcome(append(offset, piece, "finish=true")) == "409 {why} 7"
    }

    for name in ["bo", "eve"] {
      expect append(7, "", "finish=true", by: client(name)).status() == 403
    }

    expect lines().body == before.body
  })
}

test "a short job's log is sent in one call, which is safe to repeat, even after a crash"
    with scenarios {
  output = "start\nERROR: no disk\nexit 1"
  with_server(() => {
    sent = append(0, output, both_flags)
    expect outcome(sent) == "201 finished 27" and sent.text_at("runner") == "ann"
    expect ["lines", "error_lines", "kept_bytes"].map(name => sent.int_at(name)) == [3, 1, 27]
    expect sent.json_at("policy") == client("ann").put("/logs/other", `{}`).json_at("policy")

    read = lines()
    expect read.json_at("entries.2")
      == `{"type":"line","number":3,"offset":21,"text":"exit 1","is_error":false,"is_complete":true}`

    power_loss()
    start([])
    expect client("eve").get("/logs/job").body == sent.body and lines().body == read.body

    again = append(0, output, both_flags)
    expect again.status() == 200 and again.body == sent.body and lines().body == read.body
  })
}

test "a job that printed nothing is sent in one call too" with scenarios {
  with_server(() => {
    sent = append(0, "", both_flags)
    expect outcome(sent) == "201 finished 0" and sent.int_at("lines") == 0
    expect outcome(append(0, "", both_flags)) == "200 finished 0"
    expect outcome(append(0, "a\n", "create=true")) == "409 finished 0"
  })
}

test "every piece may ask to create its log, and the separate calls still work" with scenarios {
  with_server(() => {
    expect outcome(append(0, "a\n", "create=true")) == "201 growing 2"
    expect outcome(append(2, "b\n", "create=true")) == "200 growing 4"
    expect outcome(create()) == "200 growing 4"
    expect create(`{"allowance":48}`).text_at("error") == "other_policy"
    expect outcome(finish(4)) == "200 finished 4"
  })
}

test "a log that's already there keeps its policy, and is trimmed by its last piece"
    with scenarios {
  with_server(() => {
    _ = create(`{"allowance":48,"context_lines":1}`)
    _ = append(0, "start\n1\n2\n3\n")
    var piece = "ERROR: no disk\n"
    for number in 4..=30 { piece.add("{number}\n") }

    sent = append(12, piece, both_flags)
    expect outcome(sent) == "200 finished 102"
    expect ["lines", "kept_bytes", "policy.allowance"].map(it => sent.int_at(it)) == [32, 47, 48]
    expect listing(lines()).replace("\n", " ")
      == "1:start 2:1 3:2 4:3 5:ERROR: no disk 6:4 [7-26]27:25 28:26 29:27 30:28 31:29 32:30 "
  })
}

test "a piece that's refused creates no log" with scenarios {
  flags = each("create=true", both_flags)
  with_server(() => {
    for piece in ["", "b\n"] { expect outcome(append(2, piece, flags)) == "409 ahead 0" }

    expect append(0, "a\n", flags, by: client("eve")).status() == 403
    expect append(0, "a\n", flags, by: client("stranger")).status() == 401

    expect append(0, gzipped_hello(), flags, by: encoder("gzip")).status() == 415
    expect lines().status() == 404 and create(`{"allowance":48}`).status() == 201
  })
}

test "a piece can't take over another runner's log, or bring back a deleted one" with scenarios {
  flags = each("create=true", both_flags)
  with_server(() => {
    _ = append(0, "a\n", "create=true")
    expect append(0, "a\n", flags, by: client("bo")).text_at("error") == "not_yours"
    expect outcome(append(0, "")) == "200 growing 2"

    _ = client("ann").delete("/logs/job")
    for name in ["ann", "bo"] {
      expect append(0, "a\n", flags, by: client(name)).status() == 410
    }

    expect lines().status() == 410
  })
}

test "a log that's sent with the flags reads like one that's sent with the separate calls" (
  seed: u64,
) with scenarios {
  with_server(() => {
    var rng = random.new(seed), sent = 0
    ann = client("ann")
    output = any_output(edit rng)
    has_policy = rng.below(3) > 0
    if has_policy { _ = create(retry_policy) }
    _ = ann.put("/logs/twin", if has_policy { retry_policy } else { `{}` })

    loop {
      offset = if rng.below(3) == 0 { rng.below(sent + 1) } else { sent }
      sent = min(sent + rng.below(150), output.size)
      is_last = sent == output.size and rng.below(3) > 0
      piece = output[offset..sent]
      flagged = append(offset, piece, "create=true&finish={is_last}")

      var separate = ann.post("/logs/twin/bytes?offset={offset}", piece, :text)
      if is_last {
        separate = ann.post("/logs/twin/finish", "\{\"size\":{sent}}")
      }

      expect separate.status() == 200 and flagged.body == separate.body.replace("twin", "job")
      expect lines().body == ann.get("/logs/twin/lines").body
      if is_last { break }
    }
  })
}

test "of pieces that would create one log at once, just one does" with scenarios {
  with_server(() => {
    runners = ["ann", "ann", "bo"]
    statuses = simulate(only: [], () => {
      tasks.map_index(3, i => append(0, runners[i], both_flags, by: client(runners[i])).status())
    })

    winner = client("eve").get("/logs/job").text_at("runner")
    expect listing(lines()) == "1:{winner}"
    if winner == "ann" {
      expect statuses == [201, 200, 403] or statuses == [200, 201, 403]
    } else {
      expect statuses == [403, 403, 201]
    }
  })
}

test "a last piece that races with a longer one finishes the log at its own end, or not at all"
    with scenarios {
  with_server(() => {
    outcomes = simulate(
      only: [],
      () => tasks.all(
        () => outcome(append(0, "a\n", both_flags)),
        () => outcome(append(0, "a\nb\n", "create=true")),
      ),
    )

    expect outcomes == ("201 finished 2", "409 finished 2")
      or outcomes == ("409 wrong_size 4", "201 growing 4")
  })
}

test "whatever fails, a log that's sent in one call is whole and finished, or isn't there"
    with scenarios {
  set_time_limit(120s)
  with_server(() => {
    reply = simulate(() => append(0, "a\nb", both_flags))
    read = lines()
    is_saved = read.status() != 404
    if reply.end is :status(201) { expect is_saved }
    if is_saved {
      expect listing(read) == "1:a\n2:b" and read.text_at("status") == "finished"
    }

    status = if is_saved { 200 } else { 201 }
    expect outcome(append(0, "a\nb", both_flags)) == "{status} finished 3"
  })
}

// A repeat writes nothing itself, so it mustn't be answered before the first one is on the disk.
test "whatever fails, a last piece is kept if a repeat that raced with it was acknowledged"
    with scenarios {
  set_time_limit(120s)
  with_server(() => {
    _ = create()
    replies = simulate(() => tasks.map_index(2, _ => append(0, "a\n", "finish=true")))
    power_loss()
    start([])
    stored = outcome(client("eve").get("/logs/job"))
    expect stored == "200 finished 2"
      or (stored == "200 growing 0" and replies.all(reply => reply.end is not :status(200)))
  })
}
