// Lays a queue's piles out along the chart.
import ../../share/piles { Pile }
import ../../share/weeks { monday_of }

pub type Column = pile(Pile) | gap(weeks: Int)

// A longer run of empty weeks is folded, so that one very old case can't stretch the chart.
const most_empty_weeks = 3

// The piles have to be oldest first.
pub fn lay_out(piles: [Pile]) -> List<Column> {
  var columns = List<Column>()
  for i, pile in piles {
    first_empty = if i == 0 { pile.week } else { piles[i - 1].week + 1 }
    if pile.week - first_empty > most_empty_weeks {
      columns.push(:gap(pile.week - first_empty))
    } else {
      for week in first_empty..pile.week { columns.push(:pile(Pile { week })) }
    }

    columns.push(:pile(pile))
  }

  columns
}

// A month is named under the first of its weeks that's drawn.
pub fn starts_month(columns: [Column], at: Int) -> Bool {
  :pile(pile) = columns[at] else return false
  if at == 0 { return true }
  :pile(previous) = columns[at - 1] else return true
  monday_of(previous.week).month != monday_of(pile.week).month
}

// How many cases fit in the chart's height. A young queue's few cases shouldn't fill it.
pub fn scale_for(piles: [Pile]) -> Int { max(8, piles.map(pile => pile.total()).max() else 0) }

test "three empty weeks are drawn, and four are folded" {
  columns = lay_out([0, 4, 9].map(week => Pile { week, waiting: 1 }))
  shown = columns.map(column => match column {
    :pile(pile) => "{pile.week}:{pile.total()}"
    :gap(weeks) => "({weeks})"
  })

  expect shown.join(" ") == "0:1 1:0 2:0 3:0 4:1 (4) 9:1"
}

// Week 0 begins on December 29, and week 5 on February 2.
test "each month is named once" {
  columns = lay_out([0, 3, 6].map(week => Pile { week }))
  expect [0, 1, 2, 3, 4, 5, 6].filter(at => starts_month(columns, at)) == [0, 1, 5]
}

expect scale_for([Pile { week: 0, decided: 9, silent: 4 }, Pile { week: 1, waiting: 10 }]) == 13
