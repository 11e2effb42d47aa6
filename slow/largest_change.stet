// Runs test/largest_report.stet with every meeting rescheduled as often as it may be, so that the
// change saves the most that any can. Start it as largest_family.stet says.
import ../test/largest_report

fn main() { largest_report.run(reschedulings: 50) }
