// Searching a log.
import tasks
import server/scenarios
import ../main { with_server }
import ./calls { append, create, found, search }
import ./samples { bar, retry_output, retry_policy }

fn with_retry_log(scene: fn()) {
  with_server(() => {
    _ = create(retry_policy)
    _ = append(0, retry_output())
    scene()
  })
}

test "a search for errors gives those that are kept, and the gaps that have any" with scenarios {
  with_retry_log(() => {
    expect found("errors=true") == "10* 20* [22-37] end 41"
    expect found("errors=true&from=30") == "[22-37] end 41"
    expect found("errors=true&from=99") == "end 99"
    expect search("errors=true&text=R%20b").body
      == `{"entries":[{"type":"line","number":20,"offset":88,"text":"ERROR b\n","is_error":true,`
        + `"is_complete":true,"is_match":true},{"type":"gap","first_line":22,"last_line":37,`
        + `"offset":100,"size":68,"error_lines":1}],"more":false,"next":41,"size":182,`
        + `"status":"growing"}`
  })
}

test "a search for text gives the lines that have it, and every gap" with scenarios {
  with_retry_log(() => {
    expect found("text=error") == "[2-8] [14-18] [22-37] 39* end 41"
    expect found("text=error&ignore_case=false&errors=false") == found("text=error")
    expect found("text=error&ignore_case=true") == "[2-8] 10* [14-18] 20* [22-37] 39* end 41"
    expect found("text=04&from=-2&limit=1") == "40* end 41"
  })
}

test "a search gives what's near a match, even if the match is in another reply" with scenarios {
  with_retry_log(() => {
    expect found("errors=true&context=2") == "[2-8] 9 10* 11 12 [14-18] 19 20* 21 [22-37] end 41"
    expect search("errors=true&context=2").json_at("entries.1.is_match") == "false"
    for (from, expected) in [
      (1, "[2-8] 9 more 10"),
      (10, "10* 11 more 12"),
      (12, "12 [14-18] more 19"),
      (19, "19 20* more 21"),
      (21, "21 [22-37] more 38"),
      (38, "end 41"),
    ] {
      expect found("errors=true&context=2&limit=2&from={from}") == expected
    }

    // Line 19 is near line 10 across a gap, and a gap is near even if just its first line is.
    expect found("errors=true&text=a&context=9&from=19") == "19 [22-37] end 41"
    expect found("errors=true&text=a&context=4&from=18") == "[14-18] [22-37] end 41"
    expect found("errors=true&text=a&context=3&from=18") == "[22-37] end 41"
    expect found("text=a&context=200&from={Int.max_value()}") == "end {Int.max_value()}"
  })
}

test "a search goes by bytes, even across pages, and ignores the case of ASCII alone"
    with scenarios {
  with_server(() => {
    _ = create()
    _ = append(0, "{bar(8190)}café\nCAFÉ\na+b&c\nCAFé")
    _ = append(append(0, "").int_at("size"), [0xff])
    expect found("text=caf%C3%A9") == "1* end 4"
    expect found("text=caf%C3%A9&ignore_case=true") == "1* 4* end 4"
    expect found("text=a%2Bb%26c") == "3* end 4"
    expect search("text=CAF&from=4").text_at("entries.0.base64") == "Q0FGw6n/"
  })
}

test "a search that makes no sense is refused" with scenarios {
  with_retry_log(() => {
    for query in ["", "errors=false", "ignore_case=true", "text=", "text=a%0Ab"] {
      refused = search(query)
      expect refused.status() == 400 and refused.text_at("error") == "bad_request"
    }

    for text in ["", "a%0Ab", "%FF", bar(201), "%C3%A9".repeat(101)] {
      expect search("errors=true&text={text}").text_at("error") == "bad_request"
    }

    for other in ["from=0", "limit=0", "limit=10001", "context=201", "context=-1", "context="] {
      expect search("text=a&{other}").text_at("error") == "bad_request"
    }

    for flag in ["errors", "ignore_case"] {
      for value in ["", "1", "0", "on", "yes", "TRUE"] {
        expect search("text=a&{flag}={value}").text_at("error") == "bad_request"
      }
    }

    expect search("errors=true&context=201").status() == 400
    expect search("text={bar(200)}&context=200").status() == 200
    expect found("text=%20&errors=true") == "10* 20* [22-37] end 41"
  })
}

test "a search sees a log between appends, and never halfway through one" with scenarios {
  with_server(() => {
    _ = create(retry_policy)
    _ = append(0, "001\nERROR re")
    (_, seen) = simulate(
      only: [],
      () => tasks.all(() => append(12, "try\nERROR\n"), () => found("errors=true")),
    )

    expect seen == "2* end 2" or seen == "3* end 4"
  })
}
