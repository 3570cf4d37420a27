// Gives each text a small number of its own, so that comparing two is quick.
pub type Numbering {
  pub readonly texts: List<Text> = [],  // by number
  pub readonly numbers: Map<Text, Size> = Map(),
}
  claim every text, number in @numbers { number < @texts.size and @texts[number] == text }
  claim every number, text in @texts { @numbers.get(text) == some(number) }

// Returns the text's number, which is new unless it had one.
pub fn Numbering.add(edit self, text: Str) -> Size {
  claim @numbers.get(text) == result
  claim every other, number in old @numbers { @numbers.get(other) == number }

  if @numbers.get(text) is some(known) { return known }
  number = @texts.size
  @numbers[text] = number
  @texts.push(text)
  number
}

pub fn Numbering.new() -> Numbering { Numbering {} }
