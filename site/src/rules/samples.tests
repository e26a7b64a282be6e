// Small samples for the other tests to work on.
import ./person { Person, Weight, unit_weight }
import ./questionnaire { Answer }

pub fn alike(count: Size, ticks: List<Answer>, weight: Weight = unit_weight) -> List<Person> {
  List.filled_by(count, id => Person { id, ticks, weight })
}
