// Runs the server on data that only an older build could have saved.
import json
import server/rules
import server/saved_state { Tx }
import server/scenarios
import server/store
import ./calendar { Shift }
import ./companies { Companies, Company }
import ./deals { Deal, Deals }
import ./main
import ./meetings { Meeting, Meetings }
import ./ownership { DealRule, Ownership }
import ./reps { Rep }
import ./samples
import ./scenes { book_at, log_in, prospect, put_rep, reschedule_to }
import ./territories { Plan, Plans, Territory }

// Some of State's tables, without its rules.
data OldState {
  reps: store.Table<Text, Rep> = store.Table(),
  companies: Companies = store.Table(),
  plans: Plans = store.Table(),
  deals: Deals = store.Table(),
  meetings: Meetings = store.Table(),
}

OldState is store.Tables

OldState is saved_state.Stored {
  fn rules(_before: OldState, _after: OldState, edit _tx: Tx) {}
}

const name = "\u{200b}"
const alias = "\u{2060}"

fn hours() -> List<Shift> {
  json.try_decode<List<Shift>>(scenes.office_hours) else panic("those are hours")
}

fn add_invisible_names(edit state: OldState) {
  plan = Plan { territories: [Territory { name, rep: "ann" }], fallback: "ann" }
  state.reps.put("ann", Rep { name, time_zone: "UTC", hours: hours() })
  state.plans.put(1, plan)
  state.companies.put("c", Company { name, location: "DE", employees: 9, aliases: [alias] })
  state.deals.put("0", Deal { company: "c", title: name, rep: "ann", opened_at: Moment.epoch() })
  state.meetings.put("0", Meeting {
    company: "c",
    contact: name,
    slot: samples.slot_at("03-02T10:00"),
    ownership: Ownership { owner: "ann", rule: :open_deal(DealRule { deal: "0", company: "c" }) },
    host: "ann",
    host_role: :owner,
    booked_by: "sam",
  })
}

fn run_older_build() {
  database = saved_state.Database<OldState>.new()
  with saved_state.Store = database.open() {
    database.upkeep().run(() => {
      database.change(rules.no_caller(), (state, _) => add_invisible_names(edit state))
    })
  }
}

fn upgraded_main() -> u8 {
  run_older_build() catch _ { return 1 }
  main.main()
}

test "invisible names that an older build saved still work" with scenarios {
  scenarios.run(
    upgraded_main,
    settings: ["ADMIN_NAME=boss", "ADMIN_PASSWORD=boss password"],
    () => {
      boss = log_in("boss")
      expect put_rep(boss, "bo").status() == 200
      moved = Rep { name, time_zone: "Europe/London", hours: hours() }
      expect boss.put("/reps/ann", json.encode(moved)).status() == 200
      expect boss.get("/companies?like={name.percent_encode()}").text_at("items.0.name") == name
      expect boss.patch("/companies/c", `{"employees":10}`).status() == 200
      expect boss.patch("/companies/c", json.object().put("name", alias).finish()).status() == 400
      expect book_at(boss, prospect(alias, "DE"), "ann", "03-03T10:00").text_at("company") == "c"
      expect reschedule_to(boss, "0", "ann", "03-02T11:00").text_at("contact") == name
      expect scenes.pass_deal(boss, "0", "bo").status() == 200
      expect scenes.close_deal(boss, "0").status() == 200

      returned = boss.get("/territories").body
      for sent in [returned, `{"territories":[],"fallback":"bo"}`, returned] {
        expect boss.post("/territories/preview", sent).status() == 200
        expect boss.put("/territories", sent).status() == 200
      }

      expect boss.put("/territories", returned.replace(name, alias)).status() == 400
      expect boss.get("/meetings/0").text_at("ownership.rule.territory") == name
      expect boss.post("/meetings/0/cancel", "").status() == 200
    },
  )
}
