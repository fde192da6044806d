// The signs for what a cell holds, each of which has its own shape.
import ../rules/notes { Entry }

pub view Mark(entry: Entry) {
  matter = entry.matter() else return

  <span
    class="sign {matter.name}"
    class.given={entry == :given}
    class.carried={entry is :carried(_)}
  ></span>
}
