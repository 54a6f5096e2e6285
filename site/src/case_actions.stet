// What an applicant can do with a case, and how long it goes on counting.
import calls
import icons { Icon }
import locale
import widgets/dialog
import widgets/menus
import widgets/toasts
import ../../share/timeline { silent_after }
import ../../share/tracks { News }
import ../../src/cases { OwnCase }
import ../../src/my_cases { MyCase }
import ./case_forms { CaseEditor, DecisionDialog, NewsDialog, news_title }
import ./move_dialog { MoveDialog }

pub view CaseActions(mine: MyCase) {
  var is_deciding = false

  <button
    class.primary={mine.status is :silent}
    on.click={
      await Server.cases.confirm(mine.case.id)
      toasts.show("Thank you. Your case counts for another thirty days.", kind: :success)
    }
  >
    <Icon name={icons.hourglass}/>"I'm still waiting"
  </button>
  <button on.click={@is_deciding = true}><Icon name={icons.mail_check}/>"I've heard back"</button>
  <NewsMenu case={mine.case}/>
  <small class={if mine.status is :silent { "danger" } else { "muted" }}>
    {freshness(mine)}
  </small>
  if @is_deciding {
    <DecisionDialog case={mine.case} on.close={@is_deciding = false}/>
  }
}

view NewsMenu(case: OwnCase) {
  live days = case.details.track_days
  live offered = News.all.filter(news => match news {
    :fast_tracked => @days.fast_tracked is none
    :asked => true
    :sent => @days.awaits_papers()
  })

  var recording: News? = none

  <menus.Menu>
    view label() { "Other news"<Icon name={icons.chevron_down}/> }
    for news in @offered {
      <menus.MenuItem on.click={@recording = news}>{news_title(news)}</menus.MenuItem>
    }
  </menus.Menu>
  if @recording is some(news) {
    <NewsDialog case={case} news={news} on.close={@recording = none}/>
  }
}

fn freshness(mine: MyCase) -> Text {
  confirmed = locale.moment_date(mine.confirmed_at)
  lapses = locale.moment_date(mine.confirmed_at + silent_after, :month_and_day)
  if mine.status is :silent {
    "Confirmed {confirmed}. Silent since {lapses}."
  } else {
    "Confirmed {confirmed}. Goes silent on {lapses}."
  }
}

pub view CaseMenu(mine: MyCase) {
  live decision = calls.deciding_on(mine.case)
  var is_editing = false
  var is_moving = false

  action delete() {
    skip if running

    detail = "Its dates will leave the chart for good. Decided cases are what show others how far the office has got."
    if await dialog.confirm(
      "Delete this case?",
      detail,
      accept: "Delete it",
      is_destructive: true,
    ) {
      await Server.cases.delete(@decision.seen)
    }
  }

  <menus.Menu class="ghost icon" aria-label="More">
    view label() { <Icon name={icons.ellipsis}/> }
    <menus.MenuItem on.click={@is_editing = true}>"Edit"</menus.MenuItem>
    <menus.MenuItem on.click={@is_moving = true}>"Move to another permit"</menus.MenuItem>
    <menus.MenuItem on.click={delete()}>"Delete"</menus.MenuItem>
  </menus.Menu>
  if @is_editing {
    <CaseEditor case={mine.case} on.close={@is_editing = false}/>
  }
  if @is_moving { <MoveDialog mine={mine} on.close={@is_moving = false}/> }
}
