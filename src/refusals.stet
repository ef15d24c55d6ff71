// What a member is told when the garden refuses a move.
import error
import ./garden { Refusal, max_borrowed }
import ./plants { net_room, plot_room }

pub fn to_error(refusal: Refusal) -> error.Error {
  code: error.Sentence = "{refusal}"
  match refusal {
    :no_such_packet => error.new(404, "The circle has no such packet.", code)
    :no_such_plant => error.new(404, "One of those plants isn't in your plot.", code)
    :not_keeper => error.new(403, "Only a packet's keeper can hold it back or offer it.", code)
    :held_back => error.new(403, "That packet's keeper is holding it back.", code)
    :too_few_seeds => error.conflict("That packet doesn't have so many seeds.", code)
    :no_room => error.conflict("A plot has room for {plot_room} plants.", code)
    :borrow_limit => error.conflict("A plot may borrow {max_borrowed} seeds a season.", code)
    :keepers_share => error.conflict("Half of a fresh harvest is its keeper's.", code)
    :net_too_small => error.conflict("A net fits over {net_room} plants in flower.", code)
    :not_flowering => error.conflict("Both parents of a cross must be chosen to flower.", code)
    :no_overlap => error.conflict("The parents of a cross must share a day of bloom.", code)
  }
}
