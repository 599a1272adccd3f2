fn offer(shares: Shares, minimum: Shares = 0) -> Form {
  Form { id: "form", holder: "holder", shares, ask: 10, minimum }
}

fn sales(awards: [Award]) -> List<(Status, Int)> { awards.map(award => (award.status, award.sold)) }

test "a share that just meets the minimum stands" {
  expect sales(cut([offer(100, minimum: 50), offer(100)], 100))
    == [(:standing, 50), (:standing, 50)]
}

test "a withdrawn form's shares go to the others" {
  expect cut([offer(100, minimum: 51), offer(200), offer(100)], 200) == [
    Award { status: :withdrawn, pro_rata: 50, sold: 0 },
    Award { status: :standing, pro_rata: 100, sold: 133 },
    Award { status: :standing, pro_rata: 50, sold: 67 },
  ]
}

test "a fraction of a share doesn't count toward a minimum" {
  expect sales(cut([offer(100), offer(100, minimum: 50)], 99)) == [(:standing, 99), (:withdrawn, 0)]
}

test "nothing is withdrawn if there's room for everything" {
  expect sales(cut([offer(70, minimum: 70), offer(30)], 100)) == [(:standing, 70), (:standing, 30)]
}
