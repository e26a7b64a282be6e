// Lays people out as a sunflower does its seeds, youngest in the middle. A dot's area is its
// person's weight, so the area of each ring is that age's weighted share.
import ./rules/person { Person }

const golden_angle = (137.507764).to_radians()

// How much of the disc is covered by dots. Much more than this, and they would touch.
const coverage = 0.56

// A place on a disc of radius 100 around the origin.
pub data Dot { person: Person, x: F64, y: F64, radius: F64 }

pub fn arrange(people: [Person]) -> List<Dot> {
  whole = F64(people.sum(person => person.weight))
  var dots = List<Dot>(), filled = 0.0
  for index, person in people.sorted_by(ring_order) {
    share = F64(person.weight) / whole
    distance = 100.0 * (filled + share / 2.0).sqrt()
    angle = F64(index) * golden_angle
    radius = 100.0 * (share * coverage).sqrt()
    dots.push(Dot { person, x: distance * angle.cos(), y: distance * angle.sin(), radius })
    filled += share
  }

  dots
}

// People of one age and region have one weight, and dots of one size pack best.
fn ring_order(person: Person) -> List<Int> {
  (person.answers_to(:age) + person.answers_to(:region)).map(answer => Int(answer))
}

test "four times the weight is twice the radius, and the young are nearer the middle" {
  [young, older] = arrange([
    Person { id: 1, ticks: [:from_60], weight: 5_000 },
    Person { id: 2, ticks: [:under_30], weight: 20_000 },
  ]) else panic("there are two dots")
  expect young.person.id == 2
  expect young.radius.is_near(2.0 * older.radius, 1e-9)
  expect young.x.hypot(young.y) < older.x.hypot(older.y)
}
