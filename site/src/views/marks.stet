// The signs for what a cell holds, each of which has its own shape.
import ../rules/notes { Entry }

pub view Mark(entry: Entry) {
  matter = entry.matter() else return

  <span
    class="sign {matter.name}"
    class.given={entry == :given}
    class.carried={entry is :carried(_)}
  ></span>
}

// This goes in the top left corner of the nearest positioned box.
pub view Flag() { <span class="flag">"!"</span> }
