import server/scenarios { TestClient, anonymous }
import ../scenes { add_user, with_server }

test "staff add and remove users below them, and assistants can't" with scenarios {
  with_server(() => {
    boss = scenes.log_in("boss")
    mia_id = add_user(boss, "mia", "manager").text_at("id")
    mia = scenes.log_in("mia")
    sam_id = add_user(mia, "sam", "assistant").text_at("id")
    sam = scenes.log_in("sam")
    expect mia.get("/users").int_at("items.size") == 3

    expect add_user(sam, "eve", "manager").status() == 403
    expect add_user(mia, "eve", "admin").status() == 400
    expect mia.delete("/users/{mia_id}").status() == 403
    expect sam.put("/reps/sam", `{"name":"Sam"}`).status() == 403

    expect sam.get("/reps").status() == 200
    expect mia.delete("/users/{sam_id}").status() == 204
    expect sam.get("/reps").status() == 401
  })
}

test "a new password replaces the old one" with scenarios {
  with_server(() => {
    change = `{"old_password":"boss password","new_password":"a better secret"}`
    expect scenes.log_in("boss").post("/password", change).status() == 200
    expect anonymous().post("/login", `{"name":"boss","password":"boss password"}`).status() == 401
    expect anonymous().post("/login", `{"name":"boss","password":"a better secret"}`).status()
      == 200
  })
}

fn start_with_admin(name: Str) {
  scenarios.start(["ADMIN_NAME={name}", "ADMIN_PASSWORD={name} password"])
}

fn try_password(name: Str) -> scenarios.Reply {
  anonymous().post("/login", "name={name}&password={name}+password", :form)
}

fn id_of(name: Str) -> Text { try_password(name).text_at("id") }

// Returns each user's name and role, such as "boss admin".
fn roles(staff: TestClient) -> List<Text> {
  reply = staff.get("/users")
  List.filled_by(reply.int_at("items.size"), index => {
    "{reply.text_at("items.{index}.name")} {reply.text_at("items.{index}.role")}"
  })
}

test "a later admin removes an earlier one for good" with scenarios {
  with_server(() => {
    boss = scenes.log_in("boss")
    _ = add_user(boss, "max", "manager")
    start_with_admin("chief")
    (max, chief) = (scenes.log_in("max"), scenes.log_in("chief"))
    expect roles(chief) == ["boss admin", "max manager", "chief admin"]
    for (user, name) in [(boss, "chief"), (max, "boss"), (chief, "chief")] {
      expect user.delete("/users/{id_of(name)}").status() == 403
    }

    expect chief.delete("/users/{id_of("boss")}").status() == 204
    expect boss.get("/reps").status() == 401 and try_password("boss").status() == 401
    start_with_admin("boss")
    expect boss.get("/reps").status() == 401 and try_password("boss").status() == 401
    expect roles(chief) == ["max manager", "chief admin"]
  })
}
