// The dishes, in the order in which they're served. After the last come specials, without end.
import ../food/patterns
import ../food/picture { Picture }
import ../food/plating { Plate }
import ../food/portraits
import ../rules/paddles { Turn }
import ../rules/stirrers { Stirrer }

table Course  | title: Str           | stirrer: Stirrer | turn_count: Size {
  three_heaps | "Nothing Touching"   | :two             | 1
  face        | "Dinner With a Grin" | :two             | 2
  sunflower   | "Sunflower Hotpot"   | :three           | 3
  fish        | "Fish Friday"        | :two             | 3
  garden_rows | "Allotment Stew"     | :four            | 4
  snail       | "Slow Cooker"        | :three           | 4
  sailboat    | "Gravy Boat"         | :four            | 5
  butterfly   | "Buttered Fly"       | :five            | 6
  patchwork   | "Patchwork Pottage"  | :five            | 7
  tree        | "Family Tree"        | :six             | 8
  owl         | "Midnight Snack"     | :six             | 9
  cat         | "What the Cat Left"  | :seven           | 10
}

pub const course_count = Course.all.size

// Beyond this, the streaks get finer than the specks that they're made of.
const most_turns = 14

pub data Dish { title: Text, stirrer: Stirrer, turn_count: Size }

pub const seed_count = 1_000_000_000
pub type Seed = Int where 0 <= it < seed_count

pub fn Dish.scramble(self, seed: Seed) -> List<Turn> { @stirrer.scramble(@turn_count, seed) }

// Dishes are numbered from 0.
pub fn dish(number: Size) -> Dish {
  if Course.all.get(number) is some(course) {
    return Dish { title: course.title, stirrer: course.stirrer, turn_count: course.turn_count }
  }

  special = number - course_count
  Dish {
    title: "Chef's Special No. {special + 1}",
    stirrer: if special % 2 == 0 { :six } else { :seven },
    turn_count: min(10 + special / 2, most_turns),
  }
}

pub fn picture_of(number: Size) -> Picture {
  var plate = Plate()
  match Course.all.get(number) {
    :three_heaps => patterns.three_heaps(edit plate)
    :face => portraits.face(edit plate)
    :sunflower => patterns.sunflower(edit plate)
    :fish => portraits.fish(edit plate)
    :garden_rows => patterns.garden_rows(edit plate)
    :snail => portraits.snail(edit plate)
    :sailboat => portraits.sailboat(edit plate)
    :butterfly => portraits.butterfly(edit plate)
    :patchwork => patterns.patchwork(edit plate)
    :tree => portraits.tree(edit plate)
    :owl => portraits.owl(edit plate)
    :cat => portraits.cat(edit plate)
    none => patterns.rosette(edit plate, number)
  }

  Picture(plate.pieces)
}
