// Helpers that several modules' tests share.
import ./camels { Appraisal, Camel, Pen, Price }
import ./chains { Chain }
import ./cloth { Deal, Link }
import ./seats { Seat }

// Each step is a camel, its seller, its buyer and the price, in the order of the handshakes.
pub fn deals_of(steps: [(Camel, Seat, Seat, Price)]) -> List<Deal> {
  List.filled_by(steps.size, number => {
    (camel, seller, buyer, price) = steps[number]
    Deal { link: Link { camel, seller, buyer }, price, number }
  })
}

pub fn hands(chain: Chain) -> List<Seat> {
  [chain.herder()] + chain.deals.map(deal => deal.link.buyer)
}

// Every camel is worth 40 to its herder, and 100, 120 and 40 to the three buyers.
pub const plain_pen = Pen {
  appraisals: List.filled(6, Appraisal { grade: :lean, worth: 40, values: [100, 120, 40] }),
}
