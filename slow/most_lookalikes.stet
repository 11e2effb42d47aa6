// Runs test/many_lookalikes.stet at the quotas. Start it as largest_family.stet says.
import ../test/many_lookalikes

fn main() {
  many_lookalikes.run(company_count: 100_000, meeting_count: 10_000)
}
