import random
import tasks
import server/scenarios { TestClient, anonymous }
import ../scenes { add_user, with_server }

test "staff add and remove users below them, and assistants can't" with scenarios {
  with_server(() => {
    boss = scenes.log_in("boss")
    mia_id = add_user(boss, "mia", "manager").text_at("id")
    mia = scenes.log_in("mia")
    sam_id = add_user(mia, "sam", "assistant").text_at("id")
    sam = scenes.log_in("sam")
    expect mia.get("/users").int_at("items.size") == 3

    expect add_user(sam, "eve", "manager").status() == 403
    expect add_user(mia, "eve", "admin").status() == 400
    expect mia.delete("/users/{mia_id}").status() == 403
    expect sam.put("/reps/sam", `{"name":"Sam"}`).status() == 403

    expect sam.get("/reps").status() == 200
    expect mia.delete("/users/{sam_id}").status() == 204
    expect sam.get("/reps").status() == 401
  })
}

test "a new password replaces the old one" with scenarios {
  with_server(() => {
    change = `{"old_password":"boss password","new_password":"a better secret"}`
    expect scenes.log_in("boss").post("/password", change).status() == 200
    expect anonymous().post("/login", `{"name":"boss","password":"boss password"}`).status() == 401
    expect anonymous().post("/login", `{"name":"boss","password":"a better secret"}`).status()
      == 200
  })
}

fn start_with_admin(name: Str) {
  scenarios.start(["ADMIN_NAME={name}", "ADMIN_PASSWORD={name} password"])
}

fn try_password(name: Str) -> scenarios.Reply {
  anonymous().post("/login", "name={name}&password={name}+password", :form)
}

fn id_of(name: Str) -> Text { try_password(name).text_at("id") }

// Returns each user's name and role, such as "boss admin".
fn roles(staff: TestClient) -> List<Text> {
  reply = staff.get("/users")
  List.filled_by(reply.int_at("items.size"), index => {
    "{reply.text_at("items.{index}.name")} {reply.text_at("items.{index}.role")}"
  })
}

test "a later admin removes an earlier one for good" with scenarios {
  with_server(() => {
    boss = scenes.log_in("boss")
    _ = add_user(boss, "max", "manager")
    start_with_admin("chief")
    (max, chief) = (scenes.log_in("max"), scenes.log_in("chief"))
    expect roles(chief) == ["boss admin", "max manager", "chief admin"]
    for (user, name) in [(boss, "chief"), (max, "boss"), (chief, "chief")] {
      expect user.delete("/users/{id_of(name)}").status() == 403
    }

    expect chief.delete("/users/{id_of("boss")}").status() == 204
    expect boss.get("/reps").status() == 401 and try_password("boss").status() == 401
    start_with_admin("boss")
    expect boss.get("/reps").status() == 401 and try_password("boss").status() == 401
    expect roles(chief) == ["max manager", "chief admin"]
  })
}

data User { name: Text, role: Role, id: Text, client: TestClient }

fn signed_in(name: Str, role: Role) -> User {
  User { name, role, id: id_of(name), client: scenes.log_in(name) }
}

test "a user removes just those of a lower role and earlier admins, whatever the clock did" (
  seed: Int,
) with scenarios {
  set_time_limit(5m)
  with_server(() => {
    var rng = random.new(seed), users: List<User> = [signed_in("boss", :admin)]
    for name in ["zoe", "abe", "mia", "kim", "lee"] {
      role = [Role.admin, :admin, :manager, :assistant][rng.below(4)]
      scenarios.move_clock(1h * (rng.below(3) - 1))
      if role is :admin {
        start_with_admin(name)
      } else {
        _ = add_user(users[0].client, name, role.name)
      }

      users.push(signed_in(name, role))
    }

    var removed = Set<Int>()
    for _ in 0..20 {
      (by, whom) = (rng.below(users.size), rng.below(users.size))
      is_allowed = match (users[by].role, users[whom].role) {
        (:admin, :admin) => whom < by
        (:admin, _) | (:manager, :assistant) => true
        else => false
      }

      expected = if removed.has(by) {
        401
      } else if removed.has(whom) and users[by].role is not :assistant {
        404
      } else if is_allowed {
        204
      } else {
        403
      }

      expect users[by].client.delete("/users/{users[whom].id}").status() == expected
      if expected == 204 { _ = removed.add(whom) }
    }

    start_with_admin("boss")
    for index, user in users {
      status = if removed.has(index) { 401 } else { 200 }
      expect user.client.get("/reps").status() == status
      expect try_password(user.name).status() == status
    }

    expect users.any(it => it.role is :admin and it.client.get("/users").status() == 200)
  })
}

test "when admins all remove each other at once, the latest is left" with scenarios {
  set_time_limit(5m)
  with_server(() => {
    for name in ["chief", "head"] { start_with_admin(name) }
    admins = ["boss", "chief", "head"].map(name => signed_in(name, :admin))
    statuses = simulate(only: [], () => tasks.map_index(9, index => {
      admins[index / 3].client.delete("/users/{admins[index % 3].id}").status()
    }))

    expect statuses.count(it => it == 204) == 2 and roles(admins[2].client) == ["head admin"]
  })
}

test "an admin who's removed while their write is on its way changes nothing" with scenarios {
  with_server(() => {
    (boss, sam) = scenes.open_office()
    start_with_admin("chief")
    (chief, boss_id) = (scenes.log_in("chief"), id_of("boss"))

    // A body this large is only read once its sender has been let in.
    plan = scenes.plan_json("bo", "bo") + " ".repeat(70_000)
    statuses = tasks.map_index(2, index => {
      if index == 0 {
        return boss.with_slow_body(2s).put("/territories", plan).status()
      }

      scenarios.wait(1s)
      chief.delete("/users/{boss_id}").status()
    })

    expect statuses == [401, 204] and sam.get("/territories").body == scenes.plan_json("ann", "bo")
  })
}

test "of two admins who remove each other at once, the later is left" with scenarios {
  with_server(() => {
    start_with_admin("chief")
    both = ["boss", "chief"].map(name => signed_in(name, :admin))
    statuses = simulate(only: [], () => tasks.map_index(2, index => {
      both[index].client.delete("/users/{both[1 - index].id}").status()
    }))

    // Boss is refused either as the earlier admin or as one who's already gone.
    expect statuses == [403, 204] or statuses == [401, 204]
    expect roles(both[1].client) == ["chief admin"]
  })
}
