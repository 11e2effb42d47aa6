import server/scenarios { anonymous }
import ../scenes { add_user, with_server }

test "staff add and remove users below them, and assistants can't" with scenarios {
  with_server(() => {
    boss = scenes.log_in("boss")
    mia_id = add_user(boss, "mia", "manager").text_at("id")
    mia = scenes.log_in("mia")
    sam_id = add_user(mia, "sam", "assistant").text_at("id")
    sam = scenes.log_in("sam")
    expect mia.get("/users").int_at("items.size") == 3

    expect add_user(sam, "eve", "manager").status() == 403
    expect add_user(mia, "eve", "admin").status() == 400
    expect mia.delete("/users/{mia_id}").status() == 403
    expect sam.put("/reps/sam", `{"name":"Sam"}`).status() == 403

    expect sam.get("/reps").status() == 200
    expect mia.delete("/users/{sam_id}").status() == 204
    expect sam.get("/reps").status() == 401
  })
}

test "a new password replaces the old one" with scenarios {
  with_server(() => {
    change = `{"old_password":"boss password","new_password":"a better secret"}`
    expect scenes.log_in("boss").post("/password", change).status() == 200
    expect anonymous().post("/login", `{"name":"boss","password":"boss password"}`).status() == 401
    expect anonymous().post("/login", `{"name":"boss","password":"a better secret"}`).status()
      == 200
  })
}
