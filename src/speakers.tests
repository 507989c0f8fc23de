// How Hindi and Tamil word an amount, written out with no grammar. A grammar whose words were
// swapped would still read back, so only a second source can show that.

fn word_at(words: Str, position: Int) -> Text {
  words.words().get(position) else panic("the list has a word for this number")
}

const hindi_from_0 = """
  शून्य एक दो तीन चार पाँच छह सात आठ नौ
  दस ग्यारह बारह तेरह चौदह पंद्रह सोलह सत्रह अठारह उन्नीस
  बीस इक्कीस बाईस तेईस चौबीस पच्चीस छब्बीस सत्ताईस अट्ठाईस उनतीस
  तीस इकतीस बत्तीस तैंतीस चौंतीस पैंतीस छत्तीस सैंतीस अड़तीस उनतालीस
  चालीस इकतालीस बयालीस तैंतालीस चौवालीस पैंतालीस छियालीस सैंतालीस अड़तालीस उनचास
  पचास इक्यावन बावन तिरपन चौवन पचपन छप्पन सत्तावन अट्ठावन उनसठ
  साठ इकसठ बासठ तिरसठ चौंसठ पैंसठ छियासठ सड़सठ अड़सठ उनहत्तर
  सत्तर इकहत्तर बहत्तर तिहत्तर चौहत्तर पचहत्तर छिहत्तर सतहत्तर अठहत्तर उन्यासी
  अस्सी इक्यासी बयासी तिरासी चौरासी पचासी छियासी सत्तासी अट्ठासी नवासी
  नब्बे इक्यानवे बानवे तिरानवे चौरानवे पचानवे छियानवे सत्तानवे अट्ठानवे निन्यानवे
  """

pub fn in_hindi(rupees: Int, paise: Int) -> Text {
  whole = hindi_number(rupees) + if rupees == 1 { " रुपया" } else { " रुपये" }
  change = hindi_number(paise) + if paise == 1 { " पैसा" } else { " पैसे" }
  if paise == 0 { return "{whole} मात्र" }
  if rupees == 0 { "{change} मात्र" } else { "{whole} और {change} मात्र" }
}

fn hindi_number(number: Int) -> Text {
  for (unit, name) in [(10_000_000, "करोड़"), (100_000, "लाख"), (1_000, "हज़ार"), (100, "सौ")] {
    if number < unit { continue }
    group = "{hindi_number(number / unit)} {name}"
    return if number % unit == 0 { group } else { "{group} {hindi_number(number % unit)}" }
  }

  word_at(hindi_from_0, number)
}

const tamil_from_0 = """
  பூஜ்ஜியம் ஒன்று இரண்டு மூன்று நான்கு
  ஐந்து ஆறு ஏழு எட்டு ஒன்பது
  பத்து பதினொன்று பன்னிரண்டு பதின்மூன்று பதினான்கு
  பதினைந்து பதினாறு பதினேழு பதினெட்டு பத்தொன்பது
  """

const tamil_tens_from_20 = "இருபது முப்பது நாற்பது ஐம்பது அறுபது எழுபது எண்பது தொண்ணூறு"
const tamil_hundreds = "நூறு இருநூறு முந்நூறு நானூறு ஐந்நூறு அறுநூறு எழுநூறு எண்ணூறு தொள்ளாயிரம்"

// The grammar lists each word's other forms. Here they're worked out from its ending.
const endings_before_more = [("து", "த்து"), ("று", "ற்று"), ("ம்", "த்து"), ("டி", "டியே")]

const endings_before_thousand = [
  ("ஒன்று", "ஓர"),
  ("பதினொன்று", "பதினோர"),
  ("பதின்மூன்று", "பதின்மூன்ற"),
  ("மூன்று", "மூவ"),
  ("ஐந்து", "ஐய"),
  ("\u{0bc1}", ""),
]

pub fn in_tamil(rupees: Int, paise: Int) -> Text {
  whole = "ரூபாய் {tamil_number(rupees)}"
  change = "{tamil_before_noun(paise)} பைசா"
  if paise == 0 { return "{whole} மட்டும்" }
  if rupees == 0 { "{change} மட்டும்" } else { "{whole} மற்றும் {change} மட்டும்" }
}

fn tamil_number(number: Int) -> Text {
  (group, rest) = match number {
    0..=19 => (word_at(tamil_from_0, number), 0)
    20..=99 => (word_at(tamil_tens_from_20, number / 10 - 2), number % 10)
    100..=999 => (word_at(tamil_hundreds, number / 100 - 1), number % 100)
    1_000..=99_999 => (tamil_thousands(number / 1_000), number % 1_000)
    100_000..=9_999_999 => ("{tamil_before_noun(number / 100_000)} இலட்சம்", number % 100_000)
    else => ("{tamil_before_noun(number / 10_000_000)} கோடி", number % 10_000_000)
  }

  if rest == 0 {
    group
  } else {
    "{inflected(group, endings_before_more)} {tamil_number(rest)}"
  }
}

fn tamil_thousands(count: Int) -> Text {
  if count == 1 { return "ஆயிரம்" }
  inflected(tamil_number(count), endings_before_thousand) + "ாயிரம்"
}

fn tamil_before_noun(count: Int) -> Text {
  if count == 1 { "ஒரு" } else { tamil_number(count) }
}

// Replaces the first of these endings that the text has.
fn inflected(text: Str, endings: [(Str, Str)]) -> Text {
  for (before, after) in endings {
    if text.strip_suffix(before) is some(stem) { return stem + after }
  }

  panic("every word that's inflected has one of the endings")
}
