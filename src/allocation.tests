fn offer(shares: Shares, minimum: Shares = 0) -> Form {
  Form { id: "form", holder: "holder", shares, ask: 10, minimum }
}

fn sales(awards: [Award]) -> List<(Status, Int)> { awards.map(award => (award.status, award.sold)) }

test "a share that just meets the minimum stands" {
  expect sales(allocate([offer(100, minimum: 50), offer(100)], 100))
    == [(:standing, 50), (:standing, 50)]
}

test "a withdrawn form's shares go to the others" {
  expect allocate([offer(100, minimum: 51), offer(200), offer(100)], 200) == [
    Award { status: :withdrawn, pro_rata: 50, sold: 0 },
    Award { status: :standing, pro_rata: 100, sold: 133 },
    Award { status: :standing, pro_rata: 50, sold: 67 },
  ]
}

test "a fraction of a share doesn't count toward a minimum" {
  expect sales(allocate([offer(100), offer(100, minimum: 50)], 99))
    == [(:standing, 99), (:withdrawn, 0)]
}

test "nothing is withdrawn if there's room for everything" {
  expect sales(allocate([offer(70, minimum: 70), offer(30)], 100))
    == [(:standing, 70), (:standing, 30)]
}

test "the draw has only what the standing forms leave" {
  expect sales(allocate([offer(100, minimum: 80), offer(40)], 100))
    == [(:withdrawn, 0), (:standing, 40)]
  expect sales(allocate([offer(80, minimum: 80), offer(80, minimum: 80), offer(20)], 100))
    == [(:drawn, 80), (:withdrawn, 0), (:standing, 20)]
}

test "the draw passes over a minimum that doesn't fit, and tries the next" {
  forms = [offer(60, minimum: 60), offer(50, minimum: 50), offer(40, minimum: 40)]
  expect sales(allocate(forms, 100)) == [(:drawn, 60), (:withdrawn, 0), (:drawn, 40)]
}

test "the winners share what's left once no other minimum fits" {
  forms = [offer(140, minimum: 40), offer(340, minimum: 40), offer(9000, minimum: 99)]
  expect sales(allocate(forms, 100)) == [(:drawn, 45), (:drawn, 55), (:withdrawn, 0)]
}
