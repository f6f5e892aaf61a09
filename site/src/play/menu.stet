// The dishes, in the order in which they're served.
import ../food/designs
import ../food/picture { Picture }
import ../food/plating { Plate }
import ../rules/stirrers { Stirrer }

pub data Dish { name: Text, note: Text, stirrer: Stirrer, turn_count: Size, design: fn(edit Plate) }

const dishes: List<Dish> = [
  Dish {
    name: "Nothing Touching",
    note: "",
    stirrer: :two,
    turn_count: 1,
    design: designs.three_heaps,
  },
]

// Dishes are numbered from 0.
pub fn dish(number: Size) -> Dish { dishes[number] }

pub fn Dish.picture(self) -> Picture {
  var plate = Plate()
  @design(edit plate)
  Picture(plate.pieces)
}
