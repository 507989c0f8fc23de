// A pattern puts words in order, as "{count} lakh {rest}" does.
import ./amount { Natural }
import ./vocabulary { Separator }

// A rule divides a number into a count of units and the rest. For an amount, those are its rupees
// and its paise.
pub type Role = count | rest

// The position of a form in its grammar.
pub type FormId = Size

pub type Piece =
  | separator(Separator)
  | word(key: Text)
  | counted_word(suffix: Text)  // the word whose key is the count and then the suffix, as in #0
  | slot(Role, FormId)          // the count or the rest, as that form words it

pub type Pattern = List<Piece>

pub fn Piece.role(self) -> Role? {
  match self {
    :separator(_) | :word(_) => none
    :counted_word(_) => :count
    :slot(role, _) => role
  }
}

pub spec fn has_role(pattern: [Piece], role: Role) -> Bool {
  any piece in pattern { piece.role() == role }
}

pub fn says(pattern: [Piece], role: Role) -> Bool {
  claim result == has_role(pattern, role)

  pattern.any(piece => piece.role() == role)
}

pub fn says_nothing_twice(pattern: [Piece]) -> Bool {
  every at in 0..pattern.size {
    not (pattern[at].role() is some(role) and says(pattern[..at], role))
  }
}

// Every form in a pattern's slots comes before this position.
pub spec fn level(pattern: [Piece]) -> Int {
  claim result >= 0
  claim result == 0 or any piece in pattern { piece is :slot(_, form) and result == form + 1 }

  piece = pattern.last() else return 0
  earlier = level(pattern[..pattern.size - 1])
  if piece is :slot(_, form) { max(earlier, form + 1) } else { earlier }
}

pub fn counted_key(count: Natural, suffix: Str) -> Text { "{count}{suffix}" }

// Undoes `counted_key`.
pub fn count_in_key(key: Str, suffix: Str) -> Natural? {
  claim if result is some(count) { key == "{count}{suffix}" }
  claim every count: Natural {
    if key == "{count}{suffix}" { result == count }
  }

  digits = try key.strip_suffix(suffix)
  count = try Natural.of(try digits.to_int())
  if counted_key(count, suffix) == key { count } else { none }
}

const key_chars = ascii_set_where(c => c is 'a'..='z' | '0'..='9' | '_' | '.')
const blanks = ascii_set(" \t")

pub fn is_key(text: Str) -> Bool { not text.is_empty() and text.skip(0, key_chars) == text.size }

// What the names in a pattern's slots mean.
pub data Scope { count_name: Str, rest_name: Str, default_form: Str, form_names: [Text] }

// Something that's wrong in a grammar's text.
pub data Mistake { message: Text }

pub fn Mistake.new(take message: Text) -> Mistake { Mistake { message } }

pub fn parse(source: Str, scope: Scope) -> Pattern {
  var pattern: Pattern = [], text = source.trim()
  while text.get(0) is some(first) {
    (piece, size) = match first {
      '+' => (none, 1)  // This joins two words with nothing between them.
      ' ' | '\t' => (some(Piece.separator(" ")), text.skip(0, blanks))
      '-' | ',' => (some(Piece.separator(text[..1])), 1)
      '#' => {
        end = text.skip(1, key_chars)
        (some(Piece.counted_word(text[1..end])), end)
      }
      '{' => {
        close = text.find('}') else fail Mistake("a slot has no closing brace")
        (some(parse_slot(text[1..close], scope)), close + 1)
      }
      else => {
        end = text.skip(0, key_chars)
        if end == 0 {
          fail Mistake("expected a word's key or a slot at \"{text}\"")
        }

        (some(Piece.word(text[..end])), end)
      }
    }

    if piece is some(found) { pattern.push(found) }
    text = text[size..]
  }

  if pattern.first() is none | some(:separator(_)) or pattern.last() is some(:separator(_)) {
    fail Mistake("a pattern has to begin and end with a word or a slot")
  }

  for role in Role.all {
    if pattern.count(piece => piece.role() == role) > 1 {
      fail Mistake("the pattern says the {scope.name_of(role)} twice")
    }
  }

  pattern
}

pub fn Scope.name_of(self, role: Role) -> Str {
  match role {
    :count => @count_name
    :rest => @rest_name
  }
}

// Reads "rest" or "rest:form".
fn parse_slot(text: Str, scope: Scope) -> Piece {
  (name, chosen_form) = text.cut(':')
  role = Role.all.first_where(each => scope.name_of(each) == name)
    else fail Mistake("a slot here is \{{scope.count_name}} or \{{scope.rest_name}}")
  form_name = chosen_form else scope.default_form
  form = scope.form_names.find_where(each => each == form_name)
    else fail Mistake("there's no form named [{form_name}]")
  :slot(role, form)
}
