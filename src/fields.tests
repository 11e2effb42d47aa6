// Tests which field of a request is blamed, and in what words.
import json
import server/scenarios { Reply }
import ./companies { Company }
import ./scenes { add_company, ask, book_at, open_deal, open_larger_office, prospect, with_server }
import ./territories { Plan, Territory }

fn refused_field(reply: Reply) -> Text {
  expect reply.status() == 400 and reply.text_at("error") == "bad_request"
  reply.text_at("field")
}

test "an id that isn't a company's or a representative's is refused by its field" with scenarios {
  with_server(() => {
    (boss, sam) = open_larger_office()
    acme = add_company(boss, "Acme", "DE")
    booked = book_at(sam, prospect("Acme", "DE"), "ann", "03-02T10:00", [acme, "nobody"])
    for (reply, field, kind) in [
      (ask(sam, prospect("Zeta", "FR", "nobody")), "prospect.parent", "company"),
      (booked, "unrelated_to[1]", "company"),
      (open_deal(boss, "nobody", "nobody"), "company", "company"),
      (open_deal(boss, acme, "nobody"), "rep", "representative"),
    ] {
      expect refused_field(reply) == field
      expect reply.text_at("message") == "{field}: must be a {kind}'s id"
    }
  })
}

test "of several bad fields, a name is blamed before an id" with scenarios {
  with_server(() => {
    (boss, _) = open_larger_office()
    for (name, field) in [("\u{200b}", "territories[0].name"), ("North", "fallback")] {
      plan = Plan { territories: [Territory { name, rep: "nobody" }], fallback: "nobody" }
      expect refused_field(boss.put("/territories", json.encode(plan))) == field
    }

    orphan = Company { name: "Acme", location: "DE", employees: 9, parent: "nobody" }
    for (company, field) in [
      (Company { ..orphan, name: "\u{200b}", aliases: ["\u{200b}"] }, "name"),
      (Company { ..orphan, aliases: ["\u{200b}"] }, "aliases[0]"),
      (orphan, "parent"),
    ] {
      expect refused_field(boss.post("/companies", json.encode(company))) == field
    }
  })
}
