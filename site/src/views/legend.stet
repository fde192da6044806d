// A reminder of what the marks on the board mean.
import icons { Icon }
import ../state/game
import ./marks { Flag, Mark }

pub view Legend() {
  if game.pen is none or game.is_solved { <SketchLegend/> } else { <NotesLegend/> }
}

view NotesLegend() {
  <dl>
    <dt><Mark entry={:carried(:ice)}/>" "<Mark entry={:carried(:air)}/></dt>
    <dd>"Carried from another winter."</dd>
    <dt><Mark entry={:given}/></dt>
    <dd>"Given as ice."</dd>
    <dt><Flag/><Mark entry={:written(:ice)}/></dt>
    <dd>"Your sketch contradicts this note."</dd>
    <dt>"3 "<span class="to-find">"◇1"</span></dt>
    <dd>"1 of this row's 3 cells is still to find."</dd>
    <dt class="wrong">"+1!"</dt>
    <dd>"The notes have too much ice."</dd>
    <dt class="wrong">"−1!"</dt>
    <dd>"The notes leave too little room."</dd>
  </dl>
}

view SketchLegend() {
  <dl>
    <dt>"3 "<span class="short">"−1"</span></dt>
    <dd>"The survey counted 3 cells of ice in this row, and you have 1 too few."</dd>
    <dt>"3 "<span class="open">"?"</span></dt>
    <dd>"This row depends on undecided rates."</dd>
    <dt><span class="rate">"+2"</span></dt>
    <dd>"The spike may grow 2 cells a winter."</dd>
    <dt><Icon name={icons.hourglass}/></dt>
    <dd>"When the column became a pillar. It's amber if yours doesn't join then."</dd>
  </dl>
}
