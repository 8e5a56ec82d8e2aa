// The calls that scenes make, and short forms of the replies to compare. Unless a call is told
// otherwise, Ann writes, Eve reads, and the log is "job".
import tasks
import server/scenarios { Reply, TestClient, as_user, checkpoint, wait }
import ../main { token_of }

// Ann and Bo are runners, and Eve is a reader.
pub fn client(name: Str) -> TestClient {
  as_user(name).with_header("authorization", "Bearer {token_of(name)}")
}

// Ann, who says that what she sends has this Content-Encoding.
pub fn encoder(encoding: Str) -> TestClient {
  client("ann").with_header("content-encoding", encoding)
}

pub fn create(policy: Str = "\{}") -> Reply { client("ann").put("/logs/job", policy) }

pub const both_flags = "create=true&finish=true"

// `flags` is the rest of the query, after the offset.
pub fn append(
  offset: Int,
  piece: [u8],
  flags: Str = "",
  id: Str = "job",
  by: TestClient = client("ann"),
) -> Reply {
  query = if flags.is_empty() { "offset={offset}" } else { "offset={offset}&{flags}" }
  by.call_with_bytes("POST", "/logs/{id}/bytes?{query}", piece)
}

// A test that calls this runs twice: with all the output in one piece, and a byte at a time.
pub fn piece_sizes() -> Int { each(1000, 1) }

// Appends `output` to whatever the log has, and returns its `kept_bytes`.
pub fn send(output: Str, piece_size: Int) -> Int {
  var size = append(0, "").int_at("size")
  for piece in output.bytes.chunks(piece_size) {
    reply = append(size, piece)
    expect reply.status() == 200
    size = reply.int_at("size")
  }

  append(0, "").int_at("kept_bytes")
}

pub fn finish(size: Int) -> Reply { client("ann").post("/logs/job/finish", "\{\"size\":{size}}") }

pub fn lines(query: Str = "") -> Reply { client("eve").get("/logs/job/lines?{query}") }

pub fn search(query: Str) -> Reply { client("eve").get("/logs/job/search?{query}") }

// Follows the log, and calls `act` 5.5 s in, between two of the poll's own checks. Returns the
// reply and how long it took, to a tenth of a second.
pub fn follow_during(query: Str, act: concurrent fn()) -> (Reply, Duration) {
  began = checkpoint().at
  tasks.all(
    () => {
      reply = client("eve").get("/logs/job/follow?{query}")
      (reply, 100ms * ((checkpoint().at - began) / 100))
    },
    () => {
      wait(5.5s)
      act()
    },
  ).0
}

// A write's HTTP status, then the log's status or the reason for a 409, and the log's size.
pub fn outcome(reply: Reply) -> Text {
  word = reply.text_at(if reply.status() == 409 { "error" } else { "status" })
  "{reply.status()} {word} {reply.int_at("size")}"
}

// A refusal's status, its `error` and its `field`.
pub fn complaint(reply: Reply) -> Text {
  "{reply.status()} {reply.text_at("error")} {reply.text_at("field")}"
}

// Joins what `show_line` makes of each line, given its path in the reply. A gap is in brackets, and
// is followed by `after_gap`.
fn show_entries(reply: Reply, after_gap: Str, show_line: fn(Str) -> Text) -> Text {
  var shown = ""
  for at in 0..reply.int_at("entries.size") {
    entry = "entries.{at}"
    if reply.text_at("{entry}.type") == "gap" {
      shown.add("[{reply.int_at("{entry}.first_line")}-{reply.int_at("{entry}.last_line")}]")
      shown.add(after_gap)
    } else {
      shown.add(show_line(entry))
    }
  }

  shown
}

// The reply's lines, each after its number, and its gaps, in brackets.
pub fn listing(reply: Reply) -> Text {
  show_entries(reply, "", line => "{reply.int_at("{line}.number")}:{reply.text_at("{line}.text")}")
}

// The numbers of a search's lines, with a star for a match, and its gaps, in brackets. Then "more"
// or "end", and its `next`.
pub fn found(query: Str) -> Text {
  reply = search(query)
  shown = show_entries(reply, " ", line => {
    star = if reply.json_at("{line}.is_match") == "true" { "*" } else { "" }
    "{reply.int_at("{line}.number")}{star} "
  })

  "{shown}{if reply.json_at("more") == "true" { "more" } else { "end" }} {reply.int_at("next")}"
}

// Creates a log of 8 KiB pages, and a neighbor whose pages come next in the store.
pub fn create_with_pages(count: Int) {
  _ = create()
  expect append(0, ("x".repeat(8191) + "\n").repeat(count)).status() == 200
  _ = client("ann").put("/logs/job-", `{}`)
  _ = client("ann").post("/logs/job-/bytes?offset=0", "other\n", :text)
}

pub fn disk_writes() -> Int { scenarios.main_host().edit_disk(disk => disk.changes_tried) }
