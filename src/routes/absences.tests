import server/scenarios
import ../scenes { add_absence, log_in, put_rep, with_server }

test "absences are added, listed and removed" with scenarios {
  with_server(() => {
    boss = log_in("boss")
    expect add_absence(boss, "ann", "03-02T00:00", "03-03T00:00").status() == 404
    _ = put_rep(boss, "ann")
    expect add_absence(boss, "ann", "03-03T00:00", "03-02T00:00").status() == 400

    id = add_absence(boss, "ann", "03-02T00:00", "03-03T00:00").text_at("id")
    expect boss.get("/reps/ann/absences").text_at("items.0.end") == "2027-03-03T00:00:00.000Z"
    expect boss.delete("/reps/ann/absences/{id}").status() == 204
    expect boss.get("/reps/ann/absences").int_at("items.size") == 0
  })
}
