// The measured animals to scale, beside a person.
import ../art/body
import ../chosen
import ../rules/animal { Animal }
import ./colors

// The drawing's units are centimeters.
const person_width = 90.0
const person_height = 175.0

data Figure { index: Size, length: F64 }

// The longest comes first, so that the others stand in front of it.
live figures = figures_of(chosen.grouping.animals)

fn figures_of(animals: [Animal]) -> List<Figure> {
  var found = List<Figure>()
  for index, animal in animals {
    lengths = animal.body_lengths() else continue
    found.push(Figure { index, length: F64(lengths.low + lengths.high) * 5.0 })
  }

  found.sorted_by(figure => -figure.length)
}

pub view Lineup() {
  longest = (@figures.first() else return).length
  height = max(longest * body.full_height / body.full_length, person_height) + 10.0

  // Each stands a little ahead of the last, or animals of one size would hide each other.
  stride = longest * min(0.25, 0.75 / F64(@figures.size))
  width = person_width + max(longest + stride * F64(@figures.size - 1), 600.0)

  <figure>
    <svg
      viewBox="0 {-height} {width} {height}"
      preserveAspectRatio="xMidYMax"
      role="img"
      aria-label="The animals to scale"
    >
      for rank, figure in @figures key figure.index {
        left = person_width + stride * F64(@figures.size - 1 - rank)
        <path
          class="figure {colors.of_animal(figure.index)}"
          d={body.silhouette}
          transform="translate({left} 0) scale({(figure.length / body.full_length).to_fixed(3)}) {body.to_origin}"
        />
      }
      <path class="person" d={body.person}/>
    </svg>
    <figcaption>"Measured animals to scale, with a person"</figcaption>
  </figure>
}
