// The camels, and what they're secretly worth on one day.
import ./seats { Seat }

// In shillings.
pub type Price = Int where 1 <= it <= 999

// Everyone knows whose each camel is.
pub table Camel | herder: Seat {
  dhudi         | 0
  cawlo         | 0
  siigo         | 1
  gool          | 1
  xiito         | 2
  idin          | 2
}

// Everyone can see a camel's grade, which hints at what it might fetch.
pub table Grade | base_price: Price {
  lean          | 50
  sturdy        | 90
  splendid      | 140
}

// `worth` is what the camel is worth to its herder, and `values` what it's worth to each buyer.
pub data Appraisal { grade: Grade, worth: Price, values: [Price; 3] }

pub data Pen { appraisals: List<Appraisal> } where appraisals.size == Camel.all.size

// Most trades are worth making, but not all.
fn appraise() -> Appraisal {
  grade = Grade.all[Random.below(Grade.all.size)]
  worth = grade.base_price - 20 + Random.below(41)
  var values: [Price; 3] = [grade.base_price; 3]
  for edit value in values { value += Random.below(101) }
  Appraisal { grade, worth, values }
}

pub fn Pen.draw() -> Pen { Pen { appraisals: Camel.all.map(_ => appraise()) } }

// The claims on gains and missed trades call the lookups below, and so would share a slip in one.
// This spells out whose appraisal is whose, without them.
spec fn appraisal_of(camel: Camel, pen: Pen) -> Appraisal {
  match camel {
    :dhudi => pen.appraisals[0]
    :cawlo => pen.appraisals[1]
    :siigo => pen.appraisals[2]
    :gool => pen.appraisals[3]
    :xiito => pen.appraisals[4]
    :idin => pen.appraisals[5]
  }
}

// What a seat is meant to know of a camel's worth.
pub spec fn worth_to(seat: Seat, camel: Camel, pen: Pen) -> Price? {
  appraisal = appraisal_of(camel, pen)
  match seat {
    9 => appraisal.values[0]
    10 => appraisal.values[1]
    11 => appraisal.values[2]
    else => if seat == camel.herder { appraisal.worth } else { none }
  }
}

pub fn Pen.grade(self, camel: Camel) -> Grade {
  claim result == appraisal_of(camel, self).grade

  @appraisals[Int(camel)].grade
}

pub fn Pen.worth(self, camel: Camel) -> Price {
  claim worth_to(camel.herder, camel, self) == result

  @appraisals[Int(camel)].worth
}

pub fn Pen.value(self, camel: Camel, buyer: Seat) -> Price {
  require seats.role(buyer) == :buyer
  claim worth_to(buyer, camel, self) == result

  @appraisals[Int(camel)].values[buyer - seats.buyers[0]]
}

// What the camel is worth to this seat, which is all that the seat may know of it. It's none for a
// broker, and for another herder's camel.
pub fn Pen.secret(self, camel: Camel, seat: Seat) -> Price? {
  claim result == worth_to(seat, camel, self)

  match seats.role(seat) {
    :herder => if camel.herder == seat { @worth(camel) } else { none }
    :broker => none
    :buyer => @value(camel, seat)
  }
}

// All that one seat knows of a camel.
pub data Sighting { camel: Camel, grade: Grade, secret: Price? }

pub fn Pen.seen_by(self, seat: Seat) -> List<Sighting> {
  Camel.all.map(camel => Sighting { camel, grade: @grade(camel), secret: @secret(camel, seat) })
}
