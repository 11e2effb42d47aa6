import server/scenarios
import ../scenes { add_absence, log_in, open_larger_office, put_rep, with_server }

test "absences are added, listed and removed" with scenarios {
  with_server(() => {
    boss = log_in("boss")
    expect add_absence(boss, "ann", "03-02T00:00", "03-03T00:00").status() == 404
    _ = put_rep(boss, "ann")
    expect add_absence(boss, "ann", "03-03T00:00", "03-02T00:00").status() == 400

    id = add_absence(boss, "ann", "03-02T00:00", "03-03T00:00").text_at("id")
    expect boss.get("/reps/ann/absences").text_at("items.0.end") == "2027-03-03T00:00:00.000Z"
    expect boss.delete("/reps/ann/absences/{id}").status() == 204
    expect boss.get("/reps/ann/absences").int_at("items.size") == 0
  })
}

test "an absence at either end of the calendar is still listed in RFC 3339" with scenarios {
  with_server(() => {
    boss = log_in("boss")
    _ = put_rep(boss, "ann")
    forever_away = `{"start":"0000-01-01T00:00:00+01:00","end":"9999-12-31T23:59:59-05:00"}`
    expect boss.post("/reps/ann/absences", forever_away).status() == 201
    listed = boss.get("/reps/ann/absences")
    expect listed.text_at("items.0.start").starts_with("0000-01-01T00:00:00")
    expect listed.text_at("items.0.end").starts_with("9999-12-31T23:59:59")
  })
}

test "each representative may have 1,000 absences, and removing one makes room" with scenarios {
  set_time_limit(2m)
  with_server(() => {
    (_, sam) = open_larger_office()
    (start, end) = ("03-02T00:00", "03-03T00:00")
    ids = List.filled_by(1_000, _ => add_absence(sam, "ann", start, end).text_at("id"))
    refused = add_absence(sam, "ann", start, end)
    expect refused.status() == 409 and refused.text_at("error") == "too_many_absences"
    expect add_absence(sam, "bo", start, end).status() == 201

    expect sam.delete("/reps/bo/absences/{ids[0]}").status() == 404
    expect sam.delete("/reps/ann/absences/{ids[0]}").status() == 204
    expect add_absence(sam, "ann", start, end).status() == 201
  })
}
