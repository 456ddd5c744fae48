// Which of the possible groupings is drawn.
import ./bench

// The position in the list that was last asked for. It wraps round if it's past the end, as it may
// be after the last grouping, or once Undo or another tab has left fewer.
var wanted_index = 0

pub live index = @wanted_index % bench.findings.groupings.size
pub live grouping = bench.findings.groupings[@index]

pub fn show_next() { @wanted_index = @index + 1 }

pub fn show_first() { @wanted_index = 0 }
