// One week's pile, drawn as a stack of papers.
import ../../share/piles { Pile }
import ../../share/standing { skipped_in }
import ../../share/weeks { Week }

// A pile of `scale` cases is as high as the bar's parent.
pub view Bar(pile: Pile, is_disputed: Bool, front: Week?, scale: Int) {
  live skipped = skipped_in(pile, front)

  <span
    class="bar"
    class.disputed={is_disputed}
    class.has-sheets={scale <= 30}
    style.height="{F64(100 * pile.total()) / F64(scale)}%"
  >
    <Part kind="fast" count={pile.fast_tracked}/>
    <Part kind="silent" count={pile.silent}/>
    <Part kind="waiting" count={pile.waiting - @skipped}/>
    <Part kind="skipped" count={@skipped}/>
    <Part kind="decided" count={pile.decided}/>
  </span>
}

view Part(kind: Literal, count: Int) {
  if count > 0 { <span class="part {kind}" style.--count={count}></span> }
}

pub view DisputedSign() { <span class="disputed-sign" aria-hidden="true">"?"</span> }

pub view Legend(has_disputes: Bool) {
  <ul class="legend">
    <li><span class="swatch decided"></span>"Decided"</li>
    <li><span class="swatch waiting"></span>"Waiting"</li>
    <li><span class="swatch skipped"></span>"Waiting, seems skipped"</li>
    <li><span class="swatch silent"></span>"Silent, not counted"</li>
    <li><span class="swatch fast"></span>"Fast-tracked, not counted"</li>
    if has_disputes { <li><DisputedSign/>"Disputed"</li> }
  </ul>
}
