import server/scenarios { anonymous, kill, start }
import ../scenes { log_in, put_rep, with_server }

test "a representative survives a crash, and strangers can't see them" with scenarios {
  with_server(() => {
    boss = log_in("boss")
    expect put_rep(boss, "ann").status() == 200
    expect put_rep(boss, "ann", time_zone: "Mars/Olympus").text_at("field") == "time_zone"

    kill()
    start([])
    expect boss.get("/reps").text_at("items.0.name") == "ANN"
    expect anonymous().get("/reps").status() == 401
  })
}

test "a deputy has to be another representative" with scenarios {
  with_server(() => {
    boss = log_in("boss")
    _ = put_rep(boss, "ann")
    expect put_rep(boss, "ann", deputy: "ann").status() == 400
    expect put_rep(boss, "ann", deputy: "nobody").status() == 400
  })
}
