// A help desk looks up an order by the code that a caller reads out. With no arguments, it shows
// some typical calls. Otherwise each argument is what a caller said.
import refcode

const order = 1_234_567

fn answer(typed: Str) -> Text {
  match refcode.read(typed) {
    :valid(number) => "That's order {number}."
    // A `?` in the wrong place can give another number, so the caller confirms the code first.
    :recovered(number) => "Is your code {refcode.encode(number)}?"
    :rejected(rejection) => {
      var reply = "Sorry, {rejection.problem}."

      // A suggestion is only a guess, so it goes back to the caller and isn't looked up.
      for suggestion in rejection.suggestions { reply.add(" Did you mean {suggestion}?") }
      reply
    }
  }
}

fn main() {
  Console.print("Order {order} has the code {refcode.encode(order)}.")

  var calls = Env.args().map(argument => "{argument}")
  if calls.is_empty() {
    calls = [
      "l5nm 725d", "15NM-7?5D", "15MM-725D", "15NM-752D", "15N-725D", "15NM-7225D", "15NM-72",
    ]
  }

  for typed in calls { Console.print("{typed.pad_end(11)} {answer(typed)}") }
}
