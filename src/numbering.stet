// Gives each text a small number of its own, so that comparing two is quick.
pub type Numbering {
  pub readonly texts: List<Text> = [],  // by number
  pub readonly numbers: Map<Text, Size> = Map(),
}

// Returns the text's number, which is new unless it had one.
pub fn Numbering.add(edit self, text: Str) -> Size {
  if @numbers.get(text) is some(known) { return known }
  number = @texts.size
  @numbers[text] = number
  @texts.push(text)
  number
}

pub fn Numbering.new() -> Numbering { Numbering {} }
