// Each proposed animal has a color, as a class that style.css defines.
import ../chosen

const color_count = 6

pub fn of_animal(index: Int) -> HtmlName { "animal-{index % color_count}" }

// A piece has the color of the animal that it's drawn in.
pub fn of_piece(number: Int) -> HtmlName { of_animal(chosen.grouping.animal_of(number)) }
