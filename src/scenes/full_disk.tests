// What works when the disk is full, and how writes come back.
import json
import random
import server/scenarios { Reply, checkpoint, power_loss, start, wait }
import ../main { Remains, remains_of, with_server }
import ./calls {
  append, both_flags, client, create, create_with_pages, disk_writes, finish, follow_during, lines,
  outcome,
}
import ./samples { any_output, bar, retry_policy }

fn set_free_bytes(count: Int) {
  scenarios.main_host().edit_disk(disk => disk.free_bytes = count)
}

// Leaves the disk no free space. Unlike with `set_disk_fault(:full)`, the store can still write in
// the space that it holds in reserve. Another program goes on taking whatever comes free for
// `seconds_taken`.
fn fill_disk(seconds_taken: Int = 0) {
  wait(1m)  // for the reserve to be set aside
  set_free_bytes(0)
  for second in 0..max(seconds_taken, 1) {
    expect append(0, bar(500_000), "create=true", id: "big").status() == 507
    wait(1s)
    if second < seconds_taken { set_free_bytes(0) }
  }

  wait(10s)  // for the store to recover from that write
}

test "a log can be deleted when the disk is full, and the delete can be repeated" with scenarios {
  pages = each(0, 1, 64, 65)
  with_server(() => {
    create_with_pages(pages)
    fill_disk()

    expect client("bo").delete("/logs/job").status() == 403
    for _ in 0..2 { expect client("ann").delete("/logs/job").status() == 204 }
    expect lines().status() == 410
    expect remains_of("job") == Remains { pages: 0, kept_bytes: 0 }
  })
}

test "when the disk is full, a log can be finished and a piece repeated, but nothing grows"
    with scenarios {
  seconds_taken = each(0, 15)
  with_server(() => {
    for id in ["job", "second"] { _ = append(0, "start\n", "create=true", id: id) }
    fill_disk(seconds_taken)
    expect append(6, bar(500_000)).status() == 507

    expect outcome(append(0, "start\n")) == "200 growing 6"
    expect outcome(append(0, "X")) == "409 contradiction 6"
    (followed, waited) =
      follow_during("from=2&seen=6", () => { expect outcome(finish(6)) == "200 finished 6" })

    expect followed.text_at("status") == "finished" and waited == 5.5s

    expect append(6, "more\n", "finish=true", id: "second").status() == 507
    expect outcome(client("eve").get("/logs/second")) == "200 growing 6"
    expect outcome(append(6, "", "finish=true", id: "second")) == "200 finished 6"
    expect append(0, "", both_flags, id: "new").status() == 507

    power_loss()
    start([])
    for id in ["job", "second"] {
      expect outcome(client("eve").get("/logs/{id}")) == "200 finished 6"
    }

    expect client("eve").get("/logs/new").status() == 404
  })
}

data Write { method: Text, after_id: Text, body: Text }

fn Write.send_to(self, id: Str) -> Reply {
  client("ann").call(@method, "/logs/{id}{@after_id}", @body)
}

// A write that adds no bytes to a log that has this output. It may be one to refuse.
fn any_write_within(output: Str, edit rng: random.Rng) -> Write {
  end = if rng.below(3) > 0 { output.size } else { rng.below(output.size + 1) }
  offset = if rng.below(3) > 0 { rng.below(end + 1) } else { end }
  bytes = "/bytes?offset={offset}&create={rng.below(2) == 0}&finish={rng.below(3) == 0}"
  match rng.below(12) {
    0 => Write { method: "DELETE", after_id: "", body: "" }
    1 => Write { method: "PUT", after_id: "", body: retry_policy }
    2 | 3 => Write { method: "POST", after_id: "/finish", body: "\{\"size\":{end}}" }
    4 => Write { method: "POST", after_id: bytes, body: "?".repeat(end - offset) }
    else => Write { method: "POST", after_id: bytes, body: output[offset..end] }
  }
}

test "a write that adds no bytes gets the same answer on a full disk, and its repeats use no room" (
  seed: u64,
) with scenarios {
  set_time_limit(120s)
  with_server(() => {
    var rng = random.new(seed)
    output = any_output(edit rng)
    for id in ["job", "twin"] {
      _ = client("ann").put("/logs/{id}", retry_policy)
      _ = append(0, output, id: id)
    }

    writes = List.filled_by(8, _ => any_write_within(output, edit rng))
    with_room = writes.map(write => write.send_to("twin"))
    fill_disk(seconds_taken: [0, 3][rng.below(2)])
    for at, write in writes {
      reply = write.send_to("job")
      expect reply.status() == with_room[at].status()
      expect reply.body == with_room[at].body.replace("twin", "job")

      // Otherwise a runner's retries would use up the reserve that deletes need.
      before = disk_writes()
      expect write.send_to("job").body == reply.body and disk_writes() == before
    }

    power_loss()
    start([])
    expect lines().body == client("eve").get("/logs/twin/lines").body
  })
}

fn hundred_kb() -> Text { "{bar(99)}\n".repeat(1000) }

fn send_finished_logs(count: Int) {
  output = hundred_kb()
  for number in 0..count {
    expect append(0, output, both_flags, id: "log-{number}").status() == 201
  }
}

fn delete_numbered(number: Int) -> Int { client("ann").delete("/logs/log-{number}").status() }

// All that's kept of a log of up to 1,000 lines.
fn text_of(id: Str) -> Text {
  entries = json.parse(client("eve").get("/logs/{id}/lines").body).at("entries").items()
  entries.map(entry => entry.at("text").text()).join("")
}

// The space that the store can still work in: the disk's free bytes, and those of its reserve.
fn working_space() -> Int {
  scenarios.main_host().edit_disk(disk => {
    disk.free_bytes + (disk.files.get("data/store/room")?.size else 0)
  })
}

test "deletes bring writes back, if nothing else takes the space that they need" with scenarios {
  set_time_limit(120s)
  with_server(() => {
    send_finished_logs(600)
    fill_disk()

    // The store has let go of part of its reserve, and takes writes until that's used up.
    var size = 0
    while append(size, "\n".repeat(20_000), "create=true", id: "big").status() != 507 {
      size += 20_000
      expect size < 4_000_000
    }

    wait(1m)
    expect create().status() == 507 and working_space() > 0

    for number in 0..599 { expect delete_numbered(number) == 204 }
    wait(10m)
    expect create().status() == 201 and text_of("log-599") == hundred_kb()
  })
}

test "if another program takes the reserve, deletes free nothing and run out, until there's room"
    with scenarios {
  set_time_limit(300s)
  with_server(() => {
    send_finished_logs(1500)
    for id in ["early", "late"] { _ = append(0, "a\n", "create=true", id: id) }
    fill_disk(seconds_taken: 15)
    expect working_space() == 0

    // By README.md, each of these takes about 1,000 bytes of the 1 MB that's left.
    since = checkpoint()
    var statuses = List.filled_by(600, number => delete_numbered(number))
    expect append(2, "", "finish=true", id: "early").status() == 200
    for number in 600..700 { statuses.push(delete_numbered(number)) }
    expect append(2, "", "finish=true", id: "late").status() == 507
    for number in 700..1499 { statuses.push(delete_numbered(number)) }

    deleted = statuses.count(status => status == 204)
    expect 950 <= deleted <= 1050 and statuses[deleted..].all(status => status == 507)
    expect since.was_logged("a flush or a merge failed: the disk is full")

    wait(10m)
    expect create().status() == 507 and append(0, "a\n", id: "late").status() == 200
    for number in [deleted, 1499] { expect text_of("log-{number}") == hundred_kb() }

    set_free_bytes(1 << 30)
    wait(1m)
    expect delete_numbered(1499) == 204 and create().status() == 201
    for number in deleted..1499 { expect delete_numbered(number) == 204 }
  })
}

test "however the disk fills, no acknowledged byte is lost, and writes come back with the room" (
  seed: u64,
) with scenarios {
  set_time_limit(120s)
  with_server(() => {
    var rng = random.new(seed), acknowledged = ""
    _ = create()
    send_finished_logs(2)
    for step in 0..20 {
      match rng.below(8) {
        0 | 1 | 2 => set_free_bytes([0, 0, 5000, 5_000_000][rng.below(4)])
        3 => wait([1s, 1m][rng.below(2)])
        4 => expect [204, 507].has(delete_numbered(0))
        else => {
          piece = "{step}{bar([1, 100_000][rng.below(2)])}\n"
          status = append(acknowledged.size, piece).status()
          if status == 200 { acknowledged += piece } else { expect status == 507 }
        }
      }
    }

    expect text_of("job") == acknowledged
    set_free_bytes(1 << 30)
    wait(1m)
    expect append(acknowledged.size, "end").status() == 200

    power_loss()
    start([])
    expect text_of("job") == "{acknowledged}end" and text_of("log-1") == hundred_kb()
  })
}
