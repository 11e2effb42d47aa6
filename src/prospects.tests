import random

fn shared_words(a: [Text], b: [Text]) -> Int {
  var count = 0
  while count < min(a.size, b.size) and a[count] == b[count] { count += 1 }
  count
}

fn accented(word: Str) -> Text {
  word.replace("e", "é").replace("O", "Ö").replace("n", "n\u{303}")
}

test "an offer suggests the ten closest names in other families, accents aside" (seed: Int) {
  vocabulary: List<Text> = ["Red", "Oak", "Bank"]
  var rng = random.new(seed), all = Companies.new()
  known = List.filled_by(
    1 + rng.below(60),
    _ => List.filled_by(1 + rng.below(4), _ => vocabulary[rng.below(3)]),
  )

  for index, words in known {
    above = rng.below(100)
    spelled = words.map(word => if rng.below(3) == 0 { accented(word) } else { word })
    all.put(index.zero_pad(2), Company {
      name: (if rng.below(4) == 0 { "The " } else { "" }) + spelled.join(" "),
      location: "DE",
      employees: 9,
      parent: if above < index { above.zero_pad(2) } else { none },
    })
  }

  asked = rng.below(known.size)
  family = companies.family_of(all, asked.zero_pad(2)).members
  var ranked = List<(Int, Int, Text)>()
  for index, words in known {
    (id, shared) = (index.zero_pad(2), shared_words(words, known[asked]))
    if shared > 0 and not family.has(id) { ranked.push((-shared, words.size, id)) }
  }

  expect lookalikes(all, asked.zero_pad(2)) == ranked.sorted().first_items(10).map(it => it.2)
}
