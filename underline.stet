// Which bytes of the typed text a suggestion underlines.
import ./alphabet { Span, is_cut_after, marks_of }
import ./refcode { Mistake, Suggestion }
import ./scheme { group_size, is_code_size }

// Returns the start and the end of the underline, given where each of the text's marks is.
pub fn bytes_to_underline(spans: [Span], mistake: Mistake, position: Size) -> (Int, Int) {
  proved require match mistake {
    :wrong | :extra => position < spans.size
    :swapped => position + 1 < spans.size
    :missing => position <= spans.size and is_code_size(spans.size + 1)
  }

  match mistake {
    :wrong | :extra => (spans[position].start, spans[position].end)
    :swapped => (spans[position].start, spans[position + 1].end)
    :missing => {
      // The underline is empty, and goes beside the rest of the symbol's own group.
      is_first_in_group = position % group_size == 0
      offset = if is_first_in_group { spans[position].start } else { spans[position - 1].end }
      (offset, offset)
    }
  }
}

// Moves an underline from the text after a cut to the whole text. The position stays as it is.
pub fn underlined_in_whole_text(guess: Suggestion, typed: Str, cut: Int) -> Suggestion {
  proved require typed.is_boundary(cut), underlines_its_mistake(typed[cut..], 0, guess)

  spec skipped = marks_of(typed[..cut]).size

  claim underlines_its_mistake(typed, skipped, result) by {
    alphabet.cuts_add_up(typed, cut, skipped, guess.start, guess.position)
    alphabet.cuts_add_up(typed, cut, skipped, guess.end, marks_of(typed[cut..][..guess.end]).size)
  }

  Suggestion { ..guess, start: cut + guess.start, end: cut + guess.end }
}

// Whether `typed[start..end]` can be sliced, and holds just the marks that a suggestion blames. Its
// position is counted after some marks that are skipped, which are a label's.
pub spec fn underlines_its_mistake(typed: Str, skipped: Int, guess: Suggestion) -> Bool {
  at = skipped + guess.position
  is_cut_after(typed, guess.start, at) and match guess.mistake {
    :wrong | :extra => guess.start < guess.end and is_cut_after(typed, guess.end, at + 1)
    :swapped => guess.start < guess.end and is_cut_after(typed, guess.end, at + 2)
    :missing => guess.start == guess.end
  }
}
