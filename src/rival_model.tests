// A plain model of lookalikes, rivals and clashes, written from README.md. It has to share no code
// with the server, whose own check of a booking uses the code that listed the rivals.
import random

// A name is its words. A firm is known by its position, so an older one has a lower number.
pub data Firm {
  name: List<Text>,
  aliases: List<List<Text>>,
  domains: List<Text>,
  country: Text,
  parent: Int?,
}

// `deals` has the firm and the representative of each open deal, and the oldest is first.
pub data Market {
  firms: List<Firm> = [],
  deals: List<(Int, Text)> = [],
  rulings: List<(Int, Int)> = [],
}

fn draw_name(edit rng: random.Rng) -> List<Text> {
  List.filled_by(1 + rng.below(3), _ => Text(["red", "oak", "bank"][rng.below(3)]))
}

// Some markets are nearly all Ann's or nearly all one family, so that a rival is far down the list.
pub fn draw_market(edit rng: random.Rng, size: Int) -> Market {
  (percent_abroad, percent_linked) = ([5, 70][rng.below(2)], [0, 20, 90][rng.below(3)])
  var market = Market {}
  for index in 0..size {
    market.firms.push(Firm {
      name: draw_name(edit rng),
      aliases: List.filled_by(rng.below(3), _ => draw_name(edit rng)),
      domains: List.filled_by(
        rng.below(3),
        _ => Text(["a.com", "b.com", "c.com", "d.com", "gmail.com"][rng.below(5)]),
      ),
      country: if rng.below(100) < percent_abroad { ["FR", "JP"][rng.below(2)] } else { "DE" },
      parent: if index > 0 and rng.below(100) < percent_linked { rng.below(index) } else { none },
    })
  }

  for _ in 0..rng.below(4) {
    market.deals.push((rng.below(size), ["ann", "bo"][rng.below(2)]))
  }

  // The first firm gets many rulings, so that its rivals can lie beyond the first ten families.
  for _ in 0..rng.below(size) {
    (one, other) = (if rng.below(2) == 0 { 0 } else { rng.below(size) }, rng.below(size))
    if one != other { market.rulings.push((one, other)) }
  }

  market
}

pub fn Market.head(self, firm: Int) -> Int { @head(@firms[firm].parent else return firm) }

pub fn Market.owner(self, firm: Int) -> Text {
  if @deals.first_where(it => @head(it.0) == @head(firm)) is some(deal) { return deal.1 }
  match @firms[@head(firm)].country {
    "DE" => "ann"
    "FR" => "bo"
    else => "cy"
  }
}

fn shared_words(a: [Text], b: [Text]) -> Int {
  var count = 0
  while count < min(a.size, b.size) and a[count] == b[count] { count += 1 }
  count
}

// Returns all of a firm's lookalikes, in order.
pub fn Market.lookalikes(self, firm: Int) -> List<Int> {
  own = @firms[firm]
  var ranked = List<(Int, Int, Int)>()
  for index, other in @firms {
    if @head(index) == @head(firm) { continue }
    (closeness, length) = (other.aliases + [other.name])
      .map(name => (-shared_words(name, own.name), name.size))
      .sorted()[0]
    if own.domains.any(it => it != "gmail.com" and other.domains.has(it)) {
      ranked.push((-99, 0, index))
    } else if closeness < 0 {
      ranked.push((closeness, length, index))
    }
  }

  ranked.sorted().map(it => it.2)
}

pub fn Market.rivals(self, firm: Int) -> List<Int> {
  var found = List<Int>()
  for other in @lookalikes(firm) {
    is_repeat = found.any(it => @head(it) == @head(other))
    heads = [@head(firm), @head(other)]
    is_ruled =
      @rulings.any(((a, b)) => heads == [@head(a), @head(b)] or heads == [@head(b), @head(a)])
    if @owner(other) != @owner(firm) and not is_repeat and not is_ruled { found.push(other) }
  }

  found.first_items(10)
}

// `booked` has the firm of each upcoming meeting.
pub fn Market.clashes(self, booked: [Int]) -> List<Int> {
  List
    .filled_by(@firms.size, firm => firm)
    .filter(firm => booked.any(it => it == firm or @head(it) == firm))
    .filter(firm => not @rivals(firm).is_empty())
}
