import server/scenarios
import ../scenes { add_company, open_office, owner_of, plan_json, with_server }

test "a branch belongs to its head's territory" with scenarios {
  with_server(() => {
    (boss, sam) = open_office()
    acme = add_company(boss, "Acme", "DE")
    lyon = add_company(boss, "Acme Lyon", "FR", parent: acme)
    expect owner_of(sam, lyon) == "ann"
    expect sam.get("/companies/{lyon}").text_at("ownership.rule.kind") == "parent_territory"
    expect owner_of(sam, add_company(boss, "Zeta", "FR")) == "bo"
  })
}

test "a plan needs real representatives and distinct names" with scenarios {
  with_server(() => {
    (boss, sam) = open_office()
    expect boss.put("/territories", plan_json("ann", "nobody")).text_at("field")
      == "territories[1].rep"
    expect boss.put("/territories", `{"territories":[],"fallback":"nobody"}`).status() == 400
    expect boss.put("/territories", plan_json("bo", "bo").replace("France", "Germany")).status()
      == 400
    expect sam.get("/territories").body == plan_json("ann", "bo")
  })
}
