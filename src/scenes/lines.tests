// Reading a log by its lines' numbers.
import tasks
import server/scenarios
import ../main { with_server }
import ./calls { append, create, lines, listing }

test "lines are served by number, or counted from the end" with scenarios {
  with_server(() => {
    _ = create()
    expect listing(lines()) == "" and lines("from=-5").int_at("next") == 1

    _ = append(0, "one\r\n\nthree\nfour\n")
    expect listing(lines()) == "1:one\r\n2:\n3:three\n4:four\n"
    expect listing(lines("from=-1")) == "4:four\n"
    expect listing(lines("from={Int.min_value()}&limit=1")) == "1:one\r\n"

    middle = lines("from=2&limit=2")
    expect listing(middle) == "2:\n3:three\n"
    expect middle.int_at("next") == 4 and middle.int_at("entries.1.offset") == 6

    beyond = lines("from={Int.max_value()}")
    expect listing(beyond) == "" and beyond.int_at("next") == Int.max_value()
    expect lines("from=0").status() == 400 and lines("limit=0").status() == 400

    _ = append(17, "fi")
    expect listing(lines("from=-2")) == "4:four\n5:fi"
  })
}

test "a line that stops halfway, even inside a character, is served as far as it goes"
    with scenarios {
  with_server(() => {
    _ = create()
    whole = "ok\ncafé\n".bytes
    _ = append(0, whole[..7])
    halfway = lines("from=2")
    expect halfway.json_at("entries.0")
      == `{"type":"line","number":2,"offset":3,"base64":"Y2Fmww==","is_error":false,"is_complete":false}`
    expect halfway.int_at("next") == 2

    _ = append(7, whole[7..])
    done = lines("from=2")
    expect done.json_at("entries.0")
      == `{"type":"line","number":2,"offset":3,"text":"café\n","is_error":false,"is_complete":true}`
    expect done.int_at("next") == 3
  })
}

test "a carriage return doesn't end a line" with scenarios {
  with_server(() => {
    sent = append(0, "10%\r20%\rERROR\rdone\nok", "create=true")
    expect ["size", "lines", "error_lines"].map(name => sent.int_at(name)) == [21, 2, 1]

    read = lines()
    expect listing(read) == "1:10%\r20%\rERROR\rdone\n2:ok"
    expect read.json_at("entries.0.is_error") == "true"
    expect read.json_at("entries.0.is_complete") == "true"
    expect read.int_at("entries.1.offset") == 19
    expect read.json_at("entries.1.is_complete") == "false"
  })
}

test "a line that spans several pages is served whole" with scenarios {
  with_server(() => {
    _ = create()
    long = "x".repeat(30_000)
    _ = append(0, "a\n{long}\nb\n")
    expect listing(lines("from=2&limit=1")) == "2:{long}\n"
    expect listing(lines("from=3")) == "3:b\n"
  })
}

test "a reader sees a log between appends, and never halfway through one" with scenarios {
  with_server(() => {
    _ = create(`{"allowance":9,"opening_bytes":3}`)
    _ = append(0, "aa\nbb\ncc\n")
    (_, seen) = simulate(only: [], () => tasks.all(() => append(9, "dd\nee\n"), () => lines()))
    expect [(9, "1:aa\n2:bb\n3:cc\n"), (15, "1:aa\n[2-3]4:dd\n5:ee\n")].has(
      (seen.int_at("size"), listing(seen))
    )
  })
}
