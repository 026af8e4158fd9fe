import ./fixtures { all_orders }

// With so few folders, generated demands often clash, and every order can be tried.
type Part = absent | holder | rival
type Row = [Part; 4]
type Rows = List<Row> where it.size <= 8

const four: List<Text> = ["a", "b", "c", "d"]

// The folders are single letters, so "ab" is two of them.
fn letters(text: Str) -> List<Text> { text.chars.map(char => "{char}") }

fn demand(holders: Str, rivals: Str) -> Demand {
  Demand { holders: letters(holders), rivals: letters(rivals) }
}

fn demand_of(row: Row) -> Demand {
  var result = demand("", "")
  for at, part in row {
    if part is :holder { result.holders.push(four[at]) }
    if part is :rival { result.rivals.push(four[at]) }
  }

  result
}

// Searches as a shell does.
fn satisfies(order: [Text], demands: [Demand]) -> Bool {
  demands.all(each_demand => {
    first = order.first_where(folder => {
      each_demand.holders.has(folder) or each_demand.rivals.has(folder)
    })

    first is some(folder) and each_demand.holders.has(folder)
  })
}

fn is_possible(demands: [Demand]) -> Bool {
  all_orders(four).any(order => satisfies(order, demands))
}

test "a rival waits only until a holder is placed" {
  expect arrange(four, [demand("c", "a")]) == letters("bcad")
}

test "a second holder breaks what would be a cycle" {
  expect arrange(four, [demand("a", "b"), demand("b", "a")]) is none
  expect arrange(four, [demand("a", "b"), demand("bd", "a")]) == letters("cdab")
}

test "a demand that no folder holds can't be met" { expect arrange(four, [demand("", "")]) is none }

test "arrange gives the first order that works, so one that works already is kept" (rows: Rows) {
  demands = rows.map(row => demand_of(row))
  expect arrange(four, demands) == all_orders(four).first_where(order => satisfies(order, demands))
}

test "a contradiction leaves out the demands that play no part in it" {
  demands = [
    demand("a", "b"),
    demand("d", "a"),
    demand("b", "c"),
    demand("", "d"),
    demand("c", "a"),
  ]
  expect contradictions(four, demands) == [[3], [0, 2, 4]]
}

test "each demand in a contradiction is needed, and the rest can be met" (rows: Rows) {
  demands = rows.map(row => demand_of(row))
  var rest = List.filled_by(demands.size, at => at)
  for group in contradictions(four, demands) {
    expect not is_possible(pick(demands, group))
    for spared in group {
      expect rest.has(spared)
      expect is_possible(pick(demands, group.filter(at => at != spared)))
    }

    rest.retain(at => not group.has(at))
  }

  expect is_possible(pick(demands, rest))
}

test "a preference is given up only if it can't be met with those before it" (
  required: Rows,
  preferred: Rows,
) {
  var accepted = required.map(row => demand_of(row))
  preferences = preferred.map(row => demand_of(row))
  order = arrange_preferring(four, accepted, preferences) else {
    expect not is_possible(accepted)
    return
  }

  for preference in preferences {
    accepted.push(preference)
    if not is_possible(accepted) { _ = accepted.pop() }
  }

  expect order == all_orders(four).first_where(other => satisfies(other, accepted))
}

test "a twin takes the place of a folder that went ahead, and that goes back" {
  // a came before b, but b or its twin d has to come before a.
  demands = [demand("bd", "a")]
  (order, moved) = each(("bacd", "dabc"), ("bdac", "dabc"), ("cbad", "cdab"))
  expect move_instead(letters(order), demands, "b", "d", letters("a")) == letters(moved)
}

test "a folder stays if it passed nothing for a demand, or if its twin wouldn't do" {
  (holders, rivals, earlier) = each(("bd", "a", ""), ("bd", "c", "a"), ("b", "a", "a"))
  expect move_instead(letters("bacd"), [demand(holders, rivals)], "b", "d", letters(earlier))
    is none
}
