// The signs for what a cell holds, each of which has its own shape.
import ../rules/notes { Entry }

// A proposed note is one that a hint has argued for, but hasn't yet written.
pub view Mark(entry: Entry, is_proposed: Bool = false) {
  matter = entry.matter() else return

  <span
    class="sign {matter.name}"
    class.proposed={is_proposed}
    class.given={entry == :given}
    class.carried={entry is :carried(_)}
  ></span>
}

// This goes in the top left corner of the nearest positioned box.
pub view Flag() { <span class="flag">"!"</span> }
