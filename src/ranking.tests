type SmallTop = Digit where it <= 4
type SmallTops = List<SmallTop> where it.size <= 4

fn nat(n: Size) -> Nat { Nat.from_u64(u64(n)) }

fn total_of(digits: [Digit]) -> Int { digits.sum(digit => Int(digit)) }

// The plain version: write out every list, and sort them.
fn all_lists(tops: [Digit]) -> List<List<Digit>> {
  var lists: List<List<Digit>> = [[]]
  for top in tops {
    lists = lists.flat_map(list => List.filled_by(Int(top) + 1, digit => list + [Digit(digit)]))
  }

  lists.sorted_by(list => total_of(list))
}

test "the order, worked by hand" {
  lists: List<List<Digit>> = [[0, 0], [0, 1], [1, 0], [0, 2], [1, 1], [1, 2]]
  for number, list in lists { expect digits_at(nat(number), [1, 2]) == list }
  expect place_of([1, 1], [1, 2])
    == Place { total: 2, smaller: nat(3), peers: nat(2), position: nat(1) }
}

test "a list's number is its place when all the lists are written out" (small: SmallTops) {
  tops = small.map(top => Digit(top))
  lists = all_lists(tops)
  for number, list in lists {
    place = place_of(list, tops)
    expect place.number() == nat(number)
    expect place.peers == nat(lists.count(other => total_of(other) == total_of(list)))
    expect digits_at(nat(number), tops) == list
  }

  expect digits_at(nat(lists.size), tops) is none
}

test "long lists come back from their numbers" (pairs: List<(u8, u8)>) {
  digits = pairs.first_items(20).map(pair => Digit(min(pair.0, pair.1)))
  tops = pairs.first_items(20).map(pair => Digit(max(pair.0, pair.1)))
  expect digits_at(place_of(digits, tops).number(), tops) == digits
}

test "the last of 10^40 lists" {
  nines = List.filled(40, Digit(9))
  count = nat(10).pow(40)
  expect place_of(nines, nines).number().add(nat(1)) == count
  expect digits_at(minus(count, nat(1)), nines) == nines
  expect digits_at(count, nines) is none
}
