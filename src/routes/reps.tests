import server/scenarios { TestClient, anonymous, kill, start }
import ../samples { at }
import ../scenes {
  book_at, let_cy_cover, log_in, office_hours, open_office, plan_json, prospect, put_rep,
  reschedule_to, summary, time_at, with_server,
}

test "a representative survives a crash, and strangers can't see them" with scenarios {
  with_server(() => {
    boss = log_in("boss")
    expect put_rep(boss, "ann").status() == 200
    expect put_rep(boss, "ann", time_zone: "Mars/Olympus").text_at("field") == "time_zone"

    kill()
    start([])
    expect boss.get("/reps").text_at("items.0.name") == "ANN"
    expect anonymous().get("/reps").status() == 401
  })
}

test "a deputy has to be another representative" with scenarios {
  with_server(() => {
    boss = log_in("boss")
    _ = put_rep(boss, "ann")
    expect put_rep(boss, "ann", deputy: "ann").status() == 400
    expect put_rep(boss, "ann", deputy: "nobody").status() == 400
  })
}

// Books Ann with Acme at the end of Thursday, and on Friday morning.
fn book_two(user: TestClient) -> List<Text> {
  starts = ["03-04T16:30", "03-05T10:00"]
  starts.map(it => book_at(user, prospect("Acme", "DE"), "ann", it).text_at("id"))
}

test "a meeting needs rescheduling for as long as it's outside its host's hours" with scenarios {
  with_server(() => {
    (boss, sam) = open_office()
    [thursday, friday] = book_two(sam) else panic("two were booked")
    before = sam.get("/meetings").body
    expect put_rep(boss, "ann", hours: office_hours.replace(`,"fri"`, "")).status() == 200

    flagged = sam.get("/meetings?status=needs_rescheduling")
    expect flagged.int_at("items.size") == 1 and flagged.text_at("items.0.id") == friday
    expect time_at(flagged, "items.0.slot.start") == at("03-05T10:00")
    expect summary(sam, friday) == "ann ann owner needs_rescheduling"
    expect sam.get("/meetings?status=booked").int_at("items.size") == 1

    shown = boss.post("/territories/preview", plan_json("ann", "bo"))
    for (list, id) in [("stay", thursday), ("needs_rescheduling", friday)] {
      expect shown.int_at("{list}.size") == 1 and shown.text_at("{list}.0.meeting") == id
    }

    expect boss.put("/territories", plan_json("ann", "bo")).body == shown.body

    _ = put_rep(boss, "ann")
    expect sam.get("/meetings?status=booked").body == before
    for id in [thursday, friday] {
      expect sam.get("/meetings/{id}").int_at("reschedulings.size") == 0
    }
  })
}

test "all of a meeting has to be within the hours, in the host's present time zone" with scenarios {
  with_server(() => {
    (boss, sam) = open_office()
    [thursday, friday] = book_two(sam) else panic("two were booked")
    shorter = office_hours.replace("17:00", "16:45")
    _ = put_rep(boss, "ann", hours: shorter)
    expect summary(sam, thursday) == "ann ann owner needs_rescheduling"
    expect summary(sam, friday) == "ann ann owner booked"
    expect reschedule_to(sam, thursday, "ann", "03-04T16:15").text_at("status") == "booked"

    _ = put_rep(boss, "ann", time_zone: "America/Los_Angeles", hours: shorter)
    expect summary(sam, friday) == "ann ann owner needs_rescheduling"
    kill()
    start([])
    expect summary(sam, friday) == "ann ann owner needs_rescheduling"
  })
}

test "only the host's hours count, and a new deputy changes nothing" with scenarios {
  with_server(() => {
    (boss, sam) = open_office()
    _ = put_rep(boss, "di")
    let_cy_cover(boss, until: "03-22T00:00")
    id = book_at(sam, prospect("Acme", "DE"), "cy", "03-02T10:00").text_at("id")

    expect put_rep(boss, "ann", deputy: "di", hours: "[]").status() == 200
    expect summary(sam, id) == "ann cy deputy booked"
    _ = put_rep(boss, "cy", hours: office_hours.replace(`"tue",`, ""))
    expect summary(sam, id) == "ann cy deputy needs_rescheduling"
  })
}
