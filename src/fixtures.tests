// Helpers that several modules' tests share.
import random
import ./camels { Appraisal, Camel, Grade, Pen, Price }
import ./chains { Chain }
import ./cloth { Deal, Link }
import ./seats { Seat }

// Each step is a camel, its seller, its buyer and the price, in the order of the handshakes.
pub fn deals_of(steps: [(Camel, Seat, Seat, Price)]) -> List<Deal> {
  List.filled_by(steps.size, number => {
    (camel, seller, buyer, price) = steps[number]
    Deal { link: Link { camel, seller, buyer }, price, number }
  })
}

pub fn hands(chain: Chain) -> List<Seat> {
  [chain.herder()] + chain.deals.map(deal => deal.link.buyer)
}

// Every camel is worth 40 to its herder, and 100, 120 and 40 to the three buyers.
pub const plain_pen = Pen {
  appraisals: List.filled(6, Appraisal { grade: :lean, worth: 40, values: [100, 120, 40] }),
}

// Each camel has its own grade and worths. They're close together, so that a buyer often values a
// camel less than its herder does, and sometimes exactly the same.
pub fn varied_pen(seed: Int) -> Pen {
  var rng = random.new(seed), appraisals = List<Appraisal>()
  for _ in Camel.all {
    appraisals.push(Appraisal {
      grade: Grade.all[rng.below(3)],
      worth: rng.between(40, 55),
      values: [rng.between(40, 65), rng.between(40, 65), rng.between(40, 65)],
    })
  }

  Pen { appraisals }
}

// Every deal that the rules allow, in a random order and at random prices.
pub fn shuffled_deals(seed: Int) -> List<Deal> {
  var rng = random.new(seed), steps = List<(Camel, Seat, Seat, Price)>()
  for camel in Camel.all {
    for seller in seats.all {
      if seats.role(seller) == :herder and seller != camel.herder { continue }
      for buyer in seats.customers(seller) {
        steps.push((camel, seller, buyer, rng.between(1, 999)))
      }
    }
  }

  rng.shuffle(edit steps)
  deals_of(steps)
}

// One line of the standings. `today` is none for someone who was away.
pub data Standing { rank: Int, name: Text, total: Int, today: Int? }

// Someone who was away gained nothing.
pub fn Standing.gain(self) -> Int { @today else 0 }

pub fn read_number(word: Str) -> Int { word.to_int() else panic("not a number: {word}") }

pub fn read_standings(text: Str) -> List<Standing> {
  text.lines()
    .filter(line => line.contains(" today as a ") or line.ends_with("(away today)"))
    .map(line => {
      words = line.words().list()
      Standing {
        rank: read_number(words[0].trim_suffix(".")),
        name: words[1],
        total: read_number(words[2]),
        today: if words[3] == "(away" { none } else { read_number(words[3].trim_prefix("(")) },
      }
    })
}
