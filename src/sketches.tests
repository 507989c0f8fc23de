// Small grammars drawn at random, and a slow model of what they mean. The model follows README.md,
// and shares no code with the grammar's parser, the writer or the reader.
import random { Rng }

// No rule goes past these, so every amount that a sketch can word can be listed.
pub const max_rupees = 40
pub const max_paise = 3

const form_names: List<Text> = ["digit", "stem", "number"]
const form_limits = [max_paise, 9, max_rupees]
const plain_keys: List<Text> = ["p", "q", "r", "s"]
const suffixes: List<Text> = ["", "0", ".x"]

type Part = word(Text) | counted(suffix: Text) | count(form: Int) | rest(form: Int)

// A pattern, as each part with what's written before it.
type Shape = List<(Text, Part)>

data Line { low: Int, high: Int, unit: Int, without_rest: Shape, with_rest: Shape = [] }

pub type Sketch {
  words: Map<Text, Text>,
  forms: List<List<Line>>,
  rupees: Shape,
  paise: Shape,
  both: Shape,
  also_words: List<(Text, Text)> = [],
  also_lines: List<(Int, Line)> = [],     // each with its form
  also_shapes: List<(Text, Shape)> = [],  // each with its name in [amount]
}

// With few letters, words often repeat or run together. A few are left out.
pub fn Sketch.new(seed: u64, letters: [Str]) -> Sketch {
  var rng = random.new(seed), words = Map<Text, Text>()
  longest = 1 + rng.below(4)
  for key in every_key() {
    if rng.below(25) == 0 { continue }
    words[key] = draw_word(edit rng, letters, longest)
  }

  Sketch {
    words,
    forms: List.filled_by(form_names.size, form => draw_form(edit rng, form)),
    rupees: draw_amount(edit rng, "rupees"),
    paise: draw_amount(edit rng, "paise"),
    both: draw_amount(edit rng, "both"),
  }
}

fn draw_amount(edit rng: Rng, name: Str) -> Shape {
  (rupees, paise) = (Part.count(2), Part.rest(0))
  needed: List<Part> = match name {
    "rupees" if rng.below(5) > 0 => [rupees]
    "paise" if rng.below(3) > 0 => [paise]
    else => [rupees, paise]
  }

  draw_shape(edit rng, needed)
}

// The same sketch as `new` draws, with also lines added.
pub fn Sketch.with_also_lines(seed: u64, letters: [Str]) -> Sketch {
  plain = Sketch(seed, letters)

  // A few lines can multiply into millions of wordings, which are too many for the model to list.
  limit = 4 * plain.count_wordings() + 500
  var rng = random.new(~seed)
  loop {
    sketch = draw_also_lines(edit rng, plain, letters)
    if sketch.count_wordings(limit) <= limit { return sketch }
  }
}

// The same sketch, with nothing written for these keys. It can't be made into a grammar file.
pub fn Sketch.with_silent_words(take self, keys: [Text]) -> Sketch {
  for key in keys { @words[key] = "" }
  self
}

// Stops counting once it's past the limit.
fn Sketch.count_wordings(self, limit: Int = Int.max_value()) -> Int {
  var count = 0
  for rupees in 0..=max_rupees {
    for paise in 0..=max_paise {
      count += @phrases(:understood, rupees, paise).size
      if count > limit { return count }
    }
  }

  count
}

fn draw_also_lines(edit rng: Rng, take sketch: Sketch, letters: [Str]) -> Sketch {
  for key in every_key() {
    odds = if sketch.words.has(key) { 12 } else { 2 }
    for _ in 0..2 {
      if rng.below(odds) == 0 {
        sketch.also_words.push((key, draw_word(edit rng, letters, 4)))
      }
    }
  }

  for form, limit in form_limits {
    for _ in 0..rng.below(3) {
      low = rng.below(limit + 1)
      high = min(low + rng.below(low + 2), limit)
      sketch.also_lines.push((form, draw_line(edit rng, form, low, high)))
    }
  }

  for _ in 0..rng.below(4) {
    name: Text = pick(edit rng, ["rupees", "paise", "both"])
    sketch.also_shapes.push((name, draw_amount(edit rng, name)))
  }

  sketch
}

fn every_key() -> List<Text> {
  var keys = copy plain_keys
  for count in 0..=max_rupees { keys.extend(suffixes.map(suffix => "{count}{suffix}")) }
  keys
}

fn draw_word(edit rng: Rng, letters: [Str], longest: Int) -> Text {
  List.filled_by(1 + rng.below(longest), _ => pick(edit rng, letters)).join("")
}

fn pick<T: Copy>(edit rng: Rng, choices: [T]) -> T { choices[rng.below(choices.size)] }

// Ranges with an occasional hole between them, and irregular forms, in any order.
fn draw_form(edit rng: Rng, form: Int) -> List<Line> {
  limit = form_limits[form]
  var lines = List<Line>(), low = 0
  while low < limit {
    high = min(low + 1 + rng.below(2 * low + 4), limit)
    if rng.below(15) > 0 { lines.push(draw_line(edit rng, form, low, high)) }
    low = high + 1
  }

  for number in 0..=limit {
    if rng.below(8) == 0 { lines.push(draw_line(edit rng, form, number, number)) }
  }

  rng.shuffle(edit lines)
  lines
}

fn draw_line(edit rng: Rng, form: Int, low: Int, high: Int) -> Line {
  if low < 2 or rng.below(4) == 0 {
    count = draw_count(edit rng, usable_forms: form, varies: low < high)
    return Line { low, high, unit: 1, without_rest: draw_shape(edit rng, count) }
  }

  unit = 2 + rng.below(low - 1)
  varies = low / unit < high / unit
  alone = draw_count(edit rng, form_names.size, varies)
  var with_rest = draw_count(edit rng, form_names.size, varies)
  with_rest.push(:rest(pick(edit rng, [0, 1, 2, form, form])))
  Line {
    low,
    high,
    unit,
    without_rest: draw_shape(edit rng, alone),
    with_rest: draw_shape(edit rng, with_rest),
  }
}

fn draw_count(edit rng: Rng, usable_forms: Int, varies: Bool) -> List<Part> {
  if not varies and rng.below(3) > 0 { return [] }
  if usable_forms > 0 and rng.below(2) == 0 { return [:count(rng.below(usable_forms))] }
  [:counted(pick(edit rng, suffixes))]
}

fn draw_shape(edit rng: Rng, take needed: List<Part>) -> Shape {
  var parts = needed
  while parts.is_empty() or rng.below(3) == 0 { parts.push(:word(pick(edit rng, plain_keys))) }
  rng.shuffle(edit parts)

  var shape: Shape = []
  for at, part in parts {
    joint = if at == 0 { "" } else { pick(edit rng, [" ", "+", "-", ", "]) }
    shape.push((joint, part))
  }

  shape
}

// The sketch as a grammar file.
pub fn Sketch.source(self) -> Text {
  var text = "[amount]\n"
  for (name, shape) in @also_shapes {
    text.add("also {name} = {shape_source(shape, "rupees", "paise")}\n")
  }

  for (name, shape) in [("rupees", @rupees), ("paise", @paise), ("both", @both)] {
    text.add("{name} = {shape_source(shape, "rupees", "paise")}\n")
  }

  for form, lines in @forms {
    text.add("[{form_names[form]}]\n")
    for line in @also_lines_in(form) { text.add("also {line.source()}\n") }
    for line in lines { text.add("{line.source()}\n") }
  }

  text.add("[words]\n")
  for (key, word) in @also_words { text.add("also {key} = {word}\n") }
  for key, word in @words { text.add("{key} = {word}\n") }
  text
}

fn Sketch.also_lines_in(self, form: Int) -> List<Line> {
  @also_lines.filter(also => also.0 == form).map(also => also.1)
}

fn Line.source(self) -> Text {
  numbers = if @low == @high { "{@low}" } else { "{@low}..{@high}" }
  if @unit == 1 { return "{numbers} = {shape_source(@without_rest)}" }
  "{numbers} by {@unit} = {shape_source(@without_rest)} | {shape_source(@with_rest)}"
}

fn shape_source(shape: Shape, count: Str = "count", rest: Str = "rest") -> Text {
  var text = ""
  for (joint, part) in shape {
    text.add(match part {
      :word(key) => "{joint}{key}"
      :counted(suffix) => "{joint}#{suffix}"
      :count(form) => "{joint}\{{count}:{form_names[form]}}"
      :rest(form) => "{joint}\{{rest}:{form_names[form]}}"
    })
  }

  text
}

// An irregular form is written in place of the regular one, but both are understood. An also line
// is only understood.
pub type Usage = written | understood

// There's at most one that's written, and none if a word or a rule is missing.
pub fn Sketch.phrases(self, usage: Usage, rupees: Int, paise: Int) -> List<Text> {
  var shapes: List<Shape> = [@shape_for(rupees, paise)]
  wanted = if paise == 0 { "rupees" } else if rupees == 0 { "paise" } else { "both" }
  for (name, shape) in @also_shapes {
    if usage == :understood and name == wanted { shapes.push(shape) }
  }

  shapes.flat_map(shape => @fill(usage, shape, rupees, paise))
}

fn Sketch.shape_for(self, rupees: Int, paise: Int) -> Shape {
  if paise == 0 { @rupees } else if rupees == 0 { @paise } else { @both }
}

fn Sketch.fill(self, usage: Usage, shape: Shape, count: Int, rest: Int) -> List<Text> {
  var phrases: List<Text> = [""]
  for (joint, part) in shape {
    choices = match part {
      :word(key) => @look_up(usage, key)
      :counted(suffix) => @look_up(usage, "{count}{suffix}")
      :count(form) => @say(usage, form, count)
      :rest(form) => @say(usage, form, rest)
    }

    phrases = phrases.flat_map(start => choices.map(next => start + joint.replace("+", "") + next))
  }

  phrases
}

fn Sketch.look_up(self, usage: Usage, key: Str) -> List<Text> {
  ordinary: List<Text> = if @words.get(key) is some(word) { [word] } else { [] }
  if usage == :written { return ordinary }
  ordinary + @also_words.filter(also => also.0 == key).map(also => also.1)
}

fn Sketch.say(self, usage: Usage, form: Int, number: Int) -> List<Text> {
  @lines_for(usage, form, number).flat_map(line => {
    @fill(usage, line.shape_for(number), number / line.unit, number % line.unit)
  })
}

fn Sketch.lines_for(self, usage: Usage, form: Int, number: Int) -> List<Line> {
  var lines = @forms[form].filter(line => line.low <= number <= line.high)
  if usage == :written and lines.size > 1 { lines.retain(line => line.low == line.high) }
  if usage == :understood {
    lines.append(@also_lines_in(form).filter(line => line.low <= number <= line.high))
  }

  lines
}

fn Line.shape_for(self, number: Int) -> Shape {
  if number % @unit == 0 { @without_rest } else { @with_rest }
}

// One of a form's lines, as it's used for a number.
pub data Step { form: Int, numbers: (Int, Int), unit: Int, number: Int }

// The lines that an amount is written by, whether or not their words are there.
pub fn Sketch.steps(self, rupees: Int, paise: Int) -> List<Step> {
  @steps_in(@shape_for(rupees, paise), rupees, paise)
}

fn Sketch.steps_in(self, shape: Shape, count: Int, rest: Int) -> List<Step> {
  var steps = List<Step>()
  for (_, part) in shape {
    (form, number) = match part {
      :word(_) | :counted(_) => continue
      :count(form) => (form, count)
      :rest(form) => (form, rest)
    }

    for line in @lines_for(:written, form, number) {
      steps.push(Step { form, numbers: (line.low, line.high), unit: line.unit, number })
      steps.append(@steps_in(line.shape_for(number), number / line.unit, number % line.unit))
    }
  }

  steps
}

// A word that a phrase is made with, or a number that's worded by some form.
pub type Need = word(key: Text) | number(form: Text, number: Int)

// All that an amount's wording calls for, whether or not it's there.
pub fn Sketch.needs(self, rupees: Int, paise: Int) -> List<Need> {
  @needs_in(@shape_for(rupees, paise), rupees, paise)
}

fn Sketch.needs_in(self, shape: Shape, count: Int, rest: Int) -> List<Need> {
  shape.flat_map(((_, part)) => match part {
    :word(key) => [Need.word(key)]
    :counted(suffix) => [Need.word("{count}{suffix}")]
    :count(form) => @needs_of(form, count)
    :rest(form) => @needs_of(form, rest)
  })
}

fn Sketch.needs_of(self, form: Int, number: Int) -> List<Need> {
  var needs: List<Need> = [:number(form_names[form], number)]
  for line in @lines_for(:written, form, number) {
    needs.append(@needs_in(line.shape_for(number), number / line.unit, number % line.unit))
  }

  needs
}
