// The eleven families.

pub table Wish | title: Str {
  light        | "light"
  quiet        | "quiet"
  short_climb  | "a short climb"
}

pub table Family | title: Str | wants_light: Bool | wants_quiet: Bool | wants_short_climb: Bool
    | is_loud: Bool {
  aglet   | "Aglets"   | true  | false | false | false
  bobbin  | "Bobbins"  | false | false | true  | true
  cobble  | "Cobbles"  | true  | false | false | true
  darner  | "Darners"  | true  | true  | false | false
  fustian | "Fustians" | false | true  | false | false
  gusset  | "Gussets"  | false | true  | true  | false
  hobnail | "Hobnails" | true  | false | true  | true
  inkle   | "Inkles"   | true  | true  | false | false
  muslin  | "Muslins"  | false | true  | false | false
  thimble | "Thimbles" | true  | false | true  | false
  welt    | "Welts"    | false | false | true  | false
}

pub table story(family: Family) -> Str {
  :aglet   => "They grow geraniums in acorn cups."
  :bobbin  => "So many children, they don't know what to do."
  :cobble  => "They keep a cockerel, who must see the dawn."
  :darner  => "Fine needlework, and easily startled."
  :fustian => "Night watchmen, who sleep all day."
  :gusset  => "Grandmother has sharp ears and bad knees."
  :hobnail => "A brass band. Someone must carry the tuba."
  :inkle   => "Three generations of poets, all blocked."
  :muslin  => "The twins have only just dropped off."
  :thimble => "Painters, forever lugging easels about."
  :welt    => "The volunteer fire brigade."
}

pub fn Family.wants(self, wish: Wish) -> Bool {
  match wish {
    :light => @wants_light
    :quiet => @wants_quiet
    :short_climb => @wants_short_climb
  }
}

pub fn Family.wishes(self) -> List<Wish> { Wish.all.filter(wish => @wants(wish)) }
