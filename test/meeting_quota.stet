// Fills the built server's quota of upcoming meetings. That stops a booking until a meeting is
// canceled, but doesn't stop a rescheduling.
import json
import tasks
import time
import ./harness { Listing, Saved, book, booking, prospect, put, sending }

const quota = 10_000

const office_rep: Text = `{"name":"Ann","time_zone":"UTC","hours":[{"start":"09:00","end":"17:00",`
  + `"days":["mon","tue","wed","thu","fri"]}]}`

// Returns the starts of the first half-hours that `office_rep` works.
fn working_starts(count: Size) -> List<Moment> {
  var starts = List<Moment>(), day = harness.first_start()
  while starts.size < count {
    if time.date(day).weekday() <= 5 {
      for half_hour in 0..16 { starts.push(day + 9h + 30m * half_hour) }
    }

    day += 24h
  }

  starts.first_items(count)
}

fn main() {
  server = harness.start()
  api = harness.log_in()
  put(api, "/reps/ann", office_rep)
  put(api, "/territories", harness.plan_for("ann"))
  starts = working_starts(quota + 2)
  ids = tasks.map_index(quota, max_tasks: 16, index => {
    book(api, booking(prospect("Acme", "DE"), "ann", starts[index]).put("from", starts[index]))
  })

  (free, also_free) = (starts[quota], starts[quota + 1])
  zeta = booking(prospect("Zeta", "DE"), "ann", free).put("from", free).finish()
  harness.check_conflict(api, "/meetings", sending("POST", zeta), "too_many_meetings")
  if api.get_json<Listing>("/companies").items.size != 1 { panic("a refused company was saved") }

  new_time = json.object().put("host", "ann").put("from", also_free).put("start", also_free)
  moved = api.request("/meetings/{ids[0]}/reschedule", sending("POST", new_time.finish()))
  if moved.status != 200 { panic("the meeting wasn't rescheduled") }

  _ = api.post_json<Saved>("/meetings/{ids[1]}/cancel", `{}`)
  booked = api.request("/meetings", sending("POST", zeta))
  if booked.status != 201 { panic("canceling made no room") }
  harness.stop(server)
}
