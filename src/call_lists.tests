import ./helpers { day }

test "a list takes the best candidates, and asking again only fills free places" {
  var lists = CallLists.new()
  lists.fill("Ana", ["C", "A", "B"], 2, day(0))
  expect lists.this_week("Ana", day(0)) == ["C", "A"]

  lists.fill("ana", ["D", "C", "A", "B"], 2, day(3))
  expect lists.this_week("Ana", day(6)) == ["C", "A"]

  lists.fill("ana", ["D", "C", "A", "B"], 3, day(3))
  expect lists.this_week("ANA", day(6)) == ["C", "A", "D"]
  expect lists.this_week("Ana", day(each(-1, 7))) == []
}

test "a salon that moves to another representative isn't listed twice" {
  var lists = CallLists.new()
  lists.fill("Ana", ["A"], 5, day(0))
  lists.fill("Ben", ["A", "B"], 5, day(1))
  expect lists.this_week("Ben", day(1)) == ["B"]
}

test "a salon from Friday's list waits until the next Friday" {
  var lists = CallLists.new()
  lists.fill("Ana", ["A"], 5, day(4))
  lists.fill("Ana", ["A"], 5, day(10))
  expect lists.this_week("Ana", day(10)) == []
  lists.fill("Ana", ["A"], 5, day(11))
  expect lists.this_week("Ana", day(11)) == ["A"]
}

test "a run with a mistyped year doesn't keep a salon off the lists" {
  var lists = CallLists.new()
  lists.fill("Ana", ["A"], 5, day(20_000))
  lists.fill("Ana", ["A"], 5, day(0))
  expect lists.this_week("Ana", day(0)) == ["A"]
}

type Rep = ana | ben
type Name = a | b | c
type Day = Int where 0 <= it < 21

test "whatever is asked for, a week's lists are short and share no salon" (
  runs: List<(Rep, List<Name>, Day)>,
) {
  var lists = CallLists.new()
  for (rep, names, number) in runs {
    lists.fill(rep.name, names.map(each => "{each.name}"), 2, day(number))
  }

  for monday in [0, 7, 14] {
    (anas, bens) = (lists.this_week("ana", day(monday)), lists.this_week("ben", day(monday)))
    expect anas.size <= 2 and bens.size <= 2
    expect Set.of(anas + bens).size == anas.size + bens.size
  }
}
