// How a lenient format reads a text, in terms of a strict one. Nothing here is ever compiled.

import ./alphabets { Alphabet, respelled }
import ./reading { Flaw, Reading, flaw_stays, read, read_joins, reading_of }
import ./skips { Skips, place_joins }
import ./writing { Rules }

// What a format's lenient settings come to.
pub spec data Cleaning { alphabet: Alphabet, skips: Skips }

pub spec fn Cleaning.cleaned(self, text: [u8]) -> [u8] { respelled(@alphabet, @skips.kept(text)) }

// What `Format.with_leniency` and `Format.with_separator` make sure of.
pub spec fn Cleaning.suits(self, rules: Rules) -> Bool {
  @alphabet.members == rules.alphabet
    and @alphabet.suits(rules.pad)
    and (every character in rules.newline { @alphabet.own(character) == character })
    and (if rules.line_length is not none and rules.newline.size == 2 {
      @skips.has('\r') == @skips.has('\n')
    })
    and every character: u8 {
      if @skips.has(character) {
        rules.pad != character and not rules.alphabet.has(@alphabet.own(character))
      }
    }
}

pub spec fn Cleaning.does_nothing(self) -> Bool {
  every character: u8 {
    not @skips.has(character) and @alphabet.own(character) == character
  }
}

// The rules that the cleaned text is held to.
pub spec fn Cleaning.relaxed(self, rules: Rules) -> Rules {
  if every character in rules.newline { @skips.has(character) } {
    Rules { ..rules, line_length: none }
  } else {
    rules
  }
}

// Moves a flaw of the cleaned text to where `text` has its character.
pub spec fn Cleaning.placed(self, text: [u8], flaw: Flaw?) -> Flaw? {
  Flaw { kind, position } = try flaw
  if kind is :cut_short {
    return Flaw { kind, position: @skips.place(text, position - 1) + 1 }
  }

  Flaw { kind, position: @skips.place(text, position) }
}

// A text can be cleaned and read in two parts, and the second doesn't move a flaw in the first.
pub proof fn cleaned_joins(rules: Rules, cleaning: Cleaning, front: [u8], back: [u8]) {
  spec middle = reading_of(rules, cleaning.cleaned(front))
  spec after = reading_of(rules, cleaning.cleaned(front + back))

  require rules.is_sound()

  claim after == read(rules, middle, cleaning.cleaned(back))
  claim if middle.flaw is not none {
    after == middle
      and cleaning.placed(front + back, middle.flaw) == cleaning.placed(front, middle.flaw)
  }

  prove cleaning.cleaned(front + back) == cleaning.cleaned(front) + cleaning.cleaned(back)
  read_joins(rules, Reading {}, cleaning.cleaned(front), cleaning.cleaned(back))
  if middle.flaw is some(flaw) {
    flaw_stays(rules, middle, cleaning.cleaned(back), 0)
    positions_are_inside(rules, cleaning.cleaned(front))
    place_joins(cleaning.skips, front, back, flaw.position)
  }
}

// Until a text ends, each position that's been noted names one of its characters.
pub proof fn positions_are_inside(rules: Rules, text: [u8]) {
  spec state = reading_of(rules, text)

  require rules.is_sound()
  decreases text.size

  claim match state.flaw {
    some(flaw) => flaw.position < text.size and flaw.kind is not :cut_short
    none => state.position == text.size and (state.pads == 0 or state.padding_start < text.size)
  }

  if text.size > 0 {
    front = text[..text.size - 1]
    positions_are_inside(rules, front)
  }
}
