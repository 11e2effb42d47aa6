import random
import server/scenarios
import ./companies { Company }
import ./deals { Deal }
import ./domains { Domain }
import ./rival_model { Market }
import ./scenes { add_company, ask, ids_at, open_office, prospect, set_domains, with_server }
import ./territories { Territory }

fn id_of(index: Int) -> Text { index.zero_pad(2) }

fn stored(market: Market) -> State {
  var state = State {}
  germany = Territory { name: "Germany", rep: "ann", locations: ["DE"] }
  france = Territory { name: "France", rep: "bo", locations: ["FR"] }
  state.plans.put(1, Plan { territories: [germany, france], fallback: "cy" })
  for index, firm in market.firms {
    state.companies.put(id_of(index), Company {
      name: firm.name.join(" "),
      location: firm.country,
      employees: 9,
      parent: firm.parent.map(it => id_of(it)),
      aliases: firm.aliases.map(it => it.join(" ")),
      domains: firm.domains.map(it => Domain.read(it) else panic("that's a domain")),
    })
  }

  for index, deal in market.deals {
    (company, rep) = (id_of(deal.0), deal.1)
    state.deals.put(id_of(index), Deal { company, title: "Pilot", rep, opened_at: Moment.epoch() })
  }

  state
}

test "lookalikes and rivals are a plain search's, whatever a finder has read before" (seed: Int) {
  set_time_limit(2m)
  var rng = random.new(seed)
  size = 1 + rng.below(60)
  market = rival_model.draw_market(edit rng, size)
  state = stored(market)
  var finder = Finder { ..Finder(state), batch_size: 1 + rng.below(15) }
  for _ in 0..12 {
    firm = rng.below(size)
    expect prospects.lookalikes(state.companies, id_of(firm))
      == market.lookalikes(firm).first_items(10).map(it => id_of(it))
    expected = market.rivals(firm).map(it => {
      Rival { id: id_of(it), name: market.firms[it].name.join(" "), owner: market.owner(it) }
    })

    expect finder.rivals_of(state, id_of(firm)) == expected
    expect of_company(state, id_of(firm)) == expected
  }
}

test "a rival may lie beyond the ten lookalikes, and those with a domain come first"
    with scenarios {
  with_server(() => {
    (boss, sam) = open_office()
    novas = List.filled_by(
      13,
      at => add_company(boss, "Nova {at + 1}", if at < 12 { "DE" } else { "JP" }),
    )
    _ = set_domains(boss, novas[11], ["nova.example"])

    berlin = ask(sam, prospect("Nova Berlin", "DE"))
    expect ids_at(berlin, "lookalikes") == novas[..10]
    expect berlin.json_at("rivals")
      == `[{"id":"ID","name":"Nova 13","owner":"cy"}]`.replace("ID", novas[12])

    paris = prospect("Nova Paris", "FR", domain: "nova.example")
    listed: List<Text> = [novas[11]] + novas[..9]
    for list in ["lookalikes", "rivals"] { expect ids_at(ask(sam, paris), list) == listed }
  })
}
