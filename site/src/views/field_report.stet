// The three lines that tell a player what they've found.
import ../rules/report { Gain, Leaders, Report }
import ./words { cells, letter, list, name_spikes }

pub view FieldReport(report: Report) {
  Report { fastest, longest, gain } = report

  <ul class="report" aria-label="Field report">
    <li><b>"Fastest: "</b>{explain_leaders(fastest, "{cells(fastest.amount)} a winter")}</li>
    <li><b>"Longest in winter 1: "</b>{explain_leaders(longest, cells(longest.amount))}</li>
    <li><b>"Gained from winter 1 to 3: "</b>{explain_gain(gain)}</li>
  </ul>
}

fn explain_leaders(leaders: Leaders, amount: Str) -> Text {
  said = "{name_spikes(leaders.spikes)}, at {amount}"
  if leaders.left_out.is_empty() { return "{said}." }
  "{said}, not counting {name_pillars(leaders.left_out)}."
}

fn explain_gain(gain: Gain) -> Text {
  var shares: List<Text> = ["{gain.from_roof} from the roof", "{gain.from_floor} from the floor"]
  if not gain.untimed.is_empty() {
    shares.push("{gain.from_either} from one or the other in {name_pillars(gain.untimed)}")
  }

  "{cells(gain.total())} of ice, {list(shares, "and")}."
}

fn name_pillars(columns: [Int]) -> Text {
  noun = if columns.size == 1 { "pillar" } else { "pillars" }
  "early {noun} {list(columns.map(at => letter(at)), "and")}"
}
