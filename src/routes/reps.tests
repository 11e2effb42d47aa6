import server/scenarios { anonymous, kill, start }
import ../scenes { log_in, with_server }

test "a representative survives a crash, and strangers can't see them" with scenarios {
  with_server(() => {
    boss = log_in("boss")
    expect boss.put("/reps/ann", `{"name":"Ann"}`).status() == 200

    kill()
    start([])
    expect boss.get("/reps").text_at("items.0.name") == "Ann"
    expect anonymous().get("/reps").status() == 401
  })
}
