// The rules, with a small cave to show them.
import widgets/shortcuts
import ../commands
import ../rules/charts { column }
import ../rules/ice { Column, Winter }
import ../rules/sketch { Sketch }
import ../rules/surveys { Surveys }
import ./marks { Mark }
import ./modal { Modal }
import ./picture { Picture }

const example: List<Column> = [column(0, 8, (1, 1), (2, 1)), column(1, 7, (1, 2), (1, 1))]

pub view Help(on.close) {
  <Modal class="help" aria-label="How to play" on.close={on.close()}>
    view heading() { <h2>"How to play"</h2> }
    <p>
      "In every column, one spike of ice hangs from the roof and one rises from the floor. Each "
      "starts at least one cell long, and grows by its own 1, 2 or 3 cells a winter until they join "
      "in a pillar. For three winters, surveyors counted the cells of ice in each row."
    </p>
    <div class="example">
      for winter in Winter.all { <Example winter={winter}/> }
    </div>
    <ol class="steps">
      <li>
        <b>"Find the starts. "</b>"In winter 1, drag each tip, or press the cell where it belongs."
      </li>
      <li>
        <b>"Narrow the rates. "</b>
        "Press +1, +2 or +3 to cross it out or bring it back. Or drag a tip in a later winter. "
        "Dashed ice depends on rates that you haven't decided."
      </li>
      <li>
        <b>"Use the known pillars. "</b>
        "An hourglass gives the first winter in which its column was a pillar. Every pillar that "
        "stood by winter 2 has one, and you aren't asked for its rates. Others may join in winter 3."
      </li>
      <li>
        <b>"Write down what's sure. "</b>
        "Choose the ice pen "<Mark entry={:written(:ice)}/>" or the air pen "
        <Mark entry={:written(:air)}/>
        ", and press or drag over cells. Press a note again to rub it out. Cells marked "
        <Mark entry={:given}/>
        " are given as ice. Ice never melts, so an ice note is carried into later winters and an air "
        "note into earlier ones, in outline. A “!” flags a note that your sketch contradicts. With a "
        "pen, each total shows the ice that's still to find, and a finger scrolls from the rock or "
        "the totals. Notes play no part in winning."
      </li>
      <li>
        <b>"Ask for a hint. "</b>
        "Walk through its steps with Next and Back. A step uses the cells in a broken line, and "
        "settles those in a full one. A small number means that a cell is from that winter."
      </li>
    </ol>
    <p>"Every cave has just one answer, and none needs a guess."</p>
    <details>
      <summary>"Keyboard"</summary>
      <p>"Tab to a tip, and move it with the up and down arrows. Escape cancels a drag."</p>
      <p>
        "With a pen, Tab to the cave, go to a cell with the arrows, and press Space or Enter. Hold "
        "Space as you move, to drag."
      </p>
      <shortcuts.Sheet commands={commands.all}/>
    </details>
  </Modal>
}

view Example(winter: Winter) {
  <figure class="winter-{winter.name}">
    <div class="small-cave">
      <Picture sketch={Sketch.of(example)} tick={winter.tick} place={:example(winter)}/>
    </div>
    <div class="totals">
      for reading in Surveys.of(example).readings if reading.winter == winter key reading.row {
        <span>"{reading.total}"</span>
      }
    </div>
    <figcaption>"Winter {winter.number}"</figcaption>
  </figure>
}
