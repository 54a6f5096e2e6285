// A bar for each filing week, with the front marked. The bars are radio buttons, so the arrow keys
// move among them.
import icons { Icon }
import locale
import ../../share/piles { Pile, fewest_counted }
import ../../share/weeks { Week, monday_of }
import ./bar { Bar, DisputedSign }
import ./chart_columns { lay_out, scale_for, starts_month }
import ./words { week_name }

// These are in pixels. A chart only scrolls once its columns are at their narrowest.
const narrowest_column = 36
const widest_page = 1200
const page_margins = 140

const columns_on_a_phone = 8

pub view Chart(
  piles: [Pile],
  disputed: [Week],
  front: Week?,
  my_weeks: [Week],
  chosen: Week,
  on.choose: Week,
) {
  live columns = lay_out(piles)
  live scale = scale_for(piles)

  // A chart that's too wide for the screen opens with the chosen week near its middle.
  task center {
    index = @columns.find_where(it => it is :pile(pile) and pile.week == chosen) else return
    visible = min(Window.size().0, widest_page) - page_margins
    Window.scroll("chart", index * narrowest_column - visible / 2, 0)
  }

  <div id="chart" class="chart" role="radiogroup" aria-label="Filing weeks">
    for i, column in @columns key i {
      match column {
        :gap(weeks) => <p class="gap">"{weeks} empty weeks"</p>
        :pile(pile) => <label
          class="week"
          class.front={pile.week == front}
          data-tip={describe(pile, disputed)}
        >
          <input
            type="radio"
            name="week"
            aria-label={describe(pile, disputed)}
            data-never-store=""
            checked={pile.week == chosen}
            on.change={on.choose(pile.week)}
            // The checked bar gets no change, though another list may be showing.
            on.click={if pile.week == chosen { on.choose(pile.week) }}
          />
          if pile.week == front { <span class="flag"><Icon name={icons.flag}/>"Front"</span> }
          <span class="plot">
            if my_weeks.has(pile.week) { <span class="you">"You"</span> }
            if disputed.has(pile.week) { <DisputedSign/> }
            if pile.total() > 0 { <span class="total">{pile.total()}</span> }
            <Bar pile={pile} is_disputed={disputed.has(pile.week)} front={front} scale={@scale}/>
          </span>
          <AxisLabel week={pile.week} names_month={starts_month(@columns, i)}/>
        </label>
      }
    }
  </div>
  <small class="muted">
    "Choose a week to see its pile."
    if @columns.size > columns_on_a_phone {
      <span class="narrow-only">" Swipe for more weeks."</span>
    }
  </small>
}

view AxisLabel(week: Week, names_month: Bool) {
  live monday = monday_of(week)

  <span class="axis">
    <span class="day">{@monday.day}</span>
    if names_month {
      <b>{locale.month_name(@monday.month, short: true)}</b>
      <span>{@monday.year}</span>
    }
  </span>
}

// Says in words what one bar shows, and why its week is or isn't reached.
pub view WeekSummary(pile: Pile, disputed: [Week], children: view()) {
  <div class="week-summary row spread">
    <div role="status">
      <p><strong>{describe(pile, disputed)}</strong></p>
      <p class="muted">{verdict(pile, disputed)}</p>
    </div>
    children()
  </div>
}

fn describe(pile: Pile, disputed: [Week]) -> Text {
  doubt = if disputed.has(pile.week) { " (disputed)" } else { "" }
  fast = if pile.fast_tracked > 0 { ", {pile.fast_tracked} fast-tracked" } else { "" }
  "{week_name(pile.week)}{doubt}: {pile.decided} decided, {pile.waiting} waiting, {pile.silent} silent{fast}"
}

fn verdict(pile: Pile, disputed: [Week]) -> Text {
  if disputed.has(pile.week) {
    return "Disputed, so it isn't reached, however many cases are decided."
  }

  if pile.counted() < fewest_counted {
    return "Too few to tell. A week needs {fewest_counted} counted cases, and this has {pile.counted()}."
  }

  share = "{pile.decided} of {pile.counted()} counted cases decided"
  if pile.is_reached(disputed) {
    "Reached, with {share}."
  } else {
    "Not reached, with {share}. It takes over half."
  }
}
