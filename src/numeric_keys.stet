// Looks for values such as `commit=3,` in a key that the rule compares as a number. They meet no
// comparison, so they could hide a bug.
import ./events { Event }
import ./meaning
import ./numbers

// `at` is an index in the node's events.
pub data Place { node: Size, at: Size }

// `non_number` is the first event of the first log that sets the key to anything else.
pub data NumericKey { key: Text, non_number: Place? = none }

// Takes in an event. Each node's have to come in their order.
pub fn NumericKey.notice(edit self, event: Event, place: Place) {
  claim @key == old @key
  claim @non_number
    == if meaning.sets_non_number(event, @key)
        and (if old @non_number is some(first) { place.node < first.node }) {
          some(place)
        } else {
          old @non_number
        }

  if @non_number is some(first) and first.node <= place.node { return }
  if event is :start(assignments) | :set(assignments)
      and assignments.any(each => each.key == @key and not numbers.is_whole(each.value)) {
    @non_number = place
  }
}
