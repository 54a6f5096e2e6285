// One week's pile, drawn as a stack of papers.
import ../../share/piles { Pile }
import ../../share/standing { standing_of }
import ../../share/weeks { Week }

// A pile of `scale` cases is as high as the bar's parent.
pub view Bar(pile: Pile, is_disputed: Bool, front: Week?, scale: Int) {
  live is_passed = standing_of(pile.week, front) is :ahead(_)

  <span
    class="bar"
    class.disputed={is_disputed}
    class.has-sheets={scale <= 30}
    style.height="{F64(100 * pile.total()) / F64(scale)}%"
  >
    <Part kind="silent" count={pile.silent}/>
    <Part kind={if @is_passed { "skipped" } else { "waiting" }} count={pile.waiting}/>
    <Part kind="decided" count={pile.decided}/>
  </span>
}

view Part(kind: Literal, count: Int) {
  if count > 0 { <span class="part {kind}" style.--count={count}></span> }
}

pub view DisputedSign() { <span class="disputed-sign" aria-hidden="true">"?"</span> }

pub view Legend(has_disputes: Bool) {
  <ul class="legend">
    <li><span class="swatch decided"></span>"Decided"</li>
    <li><span class="swatch waiting"></span>"Waiting"</li>
    <li><span class="swatch skipped"></span>"Waiting, seems skipped"</li>
    <li><span class="swatch silent"></span>"Silent, not counted"</li>
    if has_disputes { <li><DisputedSign/>"Disputed"</li> }
  </ul>
}
