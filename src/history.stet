// Looks up what a device has been handed before, to tell whether an undo still has work to do.
import ./command { Content }
import ./entry { Entry }
import ./rulebook { Rulebook }
import ./state { State }

// The numbers of the types that the device has ever been handed.
pub fn types_handed_to(state: State, book: Rulebook, device: Str) -> List<Size> {
  claim has_types_handed_to(state, book, device, result)

  var handed = List<Size>()
  for number, name in book.types.texts {
    invariant every id: Text {
      if state.commands.row(id) is some(command)
          and command.content.device == device
          and command.delivery() is not none
          and book.types.numbers.get(command.content.type_name) is some(done)
          and done < number {
        handed.has(done)
      }
    }

    if state.was_any_delivered(device, name) { handed.push(number) }
  }

  handed
}

// Whether the device has ever been handed a command that this one undoes.
pub fn undoes_delivered(
  state: State,
  book: Rulebook,
  handed: [Size],
  content: Content,
  undo: Entry,
) -> Bool {
  proved require is_up_to_date(book, state) and undo.has_rules_of(content.type_name, book)
  proved require has_types_handed_to(state, book, content.device, handed)
  claim if cancels_delivered(state, content) { result }

  for number in handed {
    scope = undo.undo_scope(number) else continue
    if scope is :any_target
        or state.was_ever_delivered(content.device, book.types.texts[number], content.target) {
      return true
    }
  }

  false
}

pub spec fn is_up_to_date(book: Rulebook, state: State) -> Bool {
  every name: Text { identical(book.definitions.get(name), state.types.row(name)) }
}

pub spec fn cancels_delivered(state: State, undo: Content) -> Bool {
  any id: Text {
    state.commands.row(id) is some(command)
      and command.content.device == undo.device
      and command.delivery() is not none
      and state.says(undo, :cancels, command.content)
  }
}

spec fn has_types_handed_to(state: State, book: Rulebook, device: Str, handed: [Size]) -> Bool {
  every id: Text {
    if state.commands.row(id) is some(command)
        and command.content.device == device
        and command.delivery() is not none
        and book.types.numbers.get(command.content.type_name) is some(number) {
      handed.has(number)
    }
  }
}
