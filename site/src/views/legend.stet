// A reminder of what the marks on the board mean.
import icons { Icon }

pub view Legend() {
  <dl>
    <dt>"3 "<span class="short">"−1"</span></dt>
    <dd>"The survey counted 3 cells of ice in this row, and you have 1 too few."</dd>
    <dt>"3 "<span class="open">"?"</span></dt>
    <dd>"This row depends on undecided rates."</dd>
    <dt><span class="rate">"+2"</span></dt>
    <dd>"The spike may grow 2 cells a winter."</dd>
    <dt><Icon name={icons.hourglass}/></dt>
    <dd>"When the column became a pillar. It's amber if yours doesn't join then."</dd>
  </dl>
}
