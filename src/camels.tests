expect Camel.all.all(camel => seats.role(camel.herder) == :herder)

test "a seat learns only what a camel is worth to itself" {
  pen = Pen {
    appraisals: List.filled(6, Appraisal { grade: :lean, worth: 40, values: [70, 80, 90] }),
  }

  expect seats.all.map(seat => pen.secret(:siigo, seat))
    == [none, 40, none, none, none, none, none, none, none, 70, 80, 90]
}

test "about nineteen trades in twenty are worth making" {
  var good = 0
  for _ in 0..1000 {
    pen = Pen.draw()
    if pen.value(:gool, 10) > pen.worth(:gool) { good += 1 }
  }

  expect 880 < good < 990
}
