// The eleven families.

pub table Wish | noun: Str     | title: Str {
  light        | "light"       | "light"
  quiet        | "quiet"       | "quiet"
  short_climb  | "short climb" | "a short climb"
}

// A surname has six letters at most, to fit on a room that is two squares wide.
pub table Family | surname: Str | wants_light: Bool | wants_quiet: Bool | wants_short_climb: Bool
    | is_loud: Bool {
  aglet  | "Aglet"  | true  | false | false | false
  bobbin | "Bobbin" | false | false | true  | true
  cobble | "Cobble" | true  | false | false | true
  darner | "Darner" | true  | true  | false | false
  fleece | "Fleece" | false | true  | false | false
  gusset | "Gusset" | false | true  | true  | false
  hooper | "Hooper" | true  | false | true  | true
  inkle  | "Inkle"  | true  | true  | false | false
  muslin | "Muslin" | false | true  | false | false
  tassel | "Tassel" | true  | false | true  | false
  welt   | "Welt"   | false | false | true  | false
}

pub table Family.story(self) -> Str {
  :aglet  => "They grow geraniums in acorn cups."
  :bobbin => "So many children! Whatever to do?"
  :cobble => "Their cockerel has to see the dawn."
  :darner => "Fine needlework, and easily startled."
  :fleece => "Night watchmen, who sleep all day."
  :gusset => "Grandmother has sharp ears and bad knees."
  :hooper => "A brass band, with a very heavy tuba."
  :inkle  => "Three generations of poets, all blocked."
  :muslin => "The twins have only just dropped off."
  :tassel => "Painters, forever lugging easels about."
  :welt   => "The volunteer fire brigade."
}

pub fn Family.plural(self) -> Text { "{@surname}s" }

pub fn Family.wants(self, wish: Wish) -> Bool {
  match wish {
    :light => @wants_light
    :quiet => @wants_quiet
    :short_climb => @wants_short_climb
  }
}

pub fn Family.wishes(self) -> List<Wish> { Wish.all.filter(wish => @wants(wish)) }
