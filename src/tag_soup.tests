// Makes up pages from broken pieces of HTML.
import random

// The pieces that random pages are made of, with a | between them.
const ingredients = "<|>|>|</|/|=|\"|'| |\n|\t|\r|\u{c}|\u{b}|-|--|!|<!--|-->|--!>|<?|<!|x|ข่าว|"
  + "<a |<A|</a|<base |<meta |<object | href| HREF=| src=\"| id='| name=| data=| srcset=| poster=|"
  + " background=| content=| http-equiv=refresh |<a href=\"a.html\">|"
  + "<script>|<script><!--|</script>|</SCRIPT|<style>|</style>|<title|</title>|<xmp>|<textarea>|"
  + "</xmp>|</textarea>|a-run-of-text-that-is-longer-than-one-block"

pub fn generate(edit rng: random.Rng) -> Text {
  pieces = ingredients.split('|').list()
  var soup = ""
  for _ in 0..rng.below(60) { soup.add(pieces[rng.below(pieces.size)]) }
  if rng.below(2) == 0 { soup } else { mix_case(soup, edit rng).utf8_lossy() }
}

// Puts all of the letters in lower case, or all in capitals, or some in each.
pub fn mix_case(text: [u8], edit rng: random.Rng) -> List<u8> {
  capitals_in_four = rng.between(0, 4)
  text.map(byte => if rng.below(4) < capitals_in_four {
    byte.upper_ascii()
  } else {
    byte.lower_ascii()
  })
}
