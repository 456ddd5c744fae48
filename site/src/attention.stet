// The piece that's being pointed at, and the one whose sheet is open.
import ./bench

pub var pointed: Int? = none

var opened_number: Int? = none

pub live opened = if @opened_number is some(number) { bench.crate.get(number) } else { none }

pub fn point_at(number: Int?) { @pointed = number }

pub fn open(number: Int) { (@opened_number, @pointed) = (number, none) }

pub fn close() { @opened_number = none }

// Otherwise the sheet of a removed piece would spring open when its number is used again.
task forget_removed_piece {
  run while @opened_number is not none and @opened is none

  close()
}
