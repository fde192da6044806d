// How the page names things, so that its labels and its hints agree.
import ../rules/ice { Side }

pub fn letter(column: Int) -> Text { "ABCDEFGHIJKL"[column..column + 1] }

pub fn spike_name(column: Int, side: Side) -> Text { "{letter(column)} {side.name}" }
