// What the ringmaster says about each change to the poster.
import ./poster { Change, Poster }
import ./retouch { Retouch }
import ./traffic { whole_flow }

pub const welcome = "Roll up! Draw on the poster, and my troupe will bring the color."
pub const too_short = "That won't hold a cell. Draw a longer line, outside the ring."
pub const full_house = "Full house! That won't fit on this poster. Undo something, or clear it."
pub const printed = "Hot off the press! Look in your downloads."
pub const press_jammed = "The press has jammed. This browser couldn't make the picture."
const encore = "Back by popular demand!"
pub const caught_up = "Hold everything! Another tab has changed the poster, and here it is."
pub const hurrying = "Hurry, hurry, hurry! My troupe is running for the color."
pub const color_is_in = "Ta-da! The color is all in, and the poster is ready to save."
pub const called_off = "As you were! The Hurry is called off."

pub table greeting(is_poster_lost: Bool, is_billing_lost: Bool) -> Str {
  true  | _     => "Alas! The saved poster couldn't be read, so this one is blank."
  false | true  => "Alas! The banner's words couldn't be read, so it has the usual ones."
  false | false => welcome
}

// This takes the poster as it is afterward, and counts the vessels and cells that it has lost.
pub fn on_change(change: Change, poster: Poster, gone: Int, passengers: Int) -> Text {
  match change {
    :draw(strokes) => on_drawing(poster, strokes.size)
    :retouch(vessel, how) => on_retouching(poster, vessel, how, passengers)
    :undo | :redo | :clear => if gone == 0 { encore } else { on_reeling_in(passengers) }
  }
}

fn on_reeling_in(passengers: Int) -> Text {
  "Reeled in, with {passengers.with_noun("passenger", "passengers")} sent home."
}

fn on_drawing(poster: Poster, added: Int) -> Text {
  if added > 1 {
    return "Behold, {added} vessels! Now see what one slow, fat stroke does to them."
  }

  newest = poster.strokes.size - 1
  gauge = poster.strokes[newest].gauge().name
  flow = poster.circuit.vessel_flows()[newest]
  if newest == 0 {
    return "A {gauge}, with the whole troupe to itself. Draw another, and they'll have to share."
  }

  verdict = if flow > whole_flow * 3 / 4 {
    "Scandalous! Watch the rest go pale."
  } else if flow > whole_flow / 20 {
    "Slow down for more, or speed up for less."
  } else {
    "Only the most daring go that way."
  }

  "That {gauge} gets {percent(flow)} of the traffic. {verdict}"
}

fn on_retouching(poster: Poster, vessel: Int, how: Retouch, passengers: Int) -> Text {
  name = "Vessel {vessel + 1}"
  match how {
    :squeeze | :widen => {
      cry = if how is :squeeze { "Squeezed!" } else { "Widened!" }
      "{cry} {name} is {girth(poster.strokes[vessel].notches)}: {describe(poster, vessel)}."
    }
    :reink(pigment) => "Re-inked! {name} is bare until my troupe brings the {pigment.name}."
    :remove => "{name} is removed! {on_reeling_in(passengers)}"
  }
}

fn girth(notches: Int) -> Text {
  if notches == 0 { return "back as it was drawn" }
  "{notches.abs().with_noun("notch", "notches")} {if notches < 0 { "in" } else { "out" }}"
}

// As in "a plum highway with 88%".
pub fn describe(poster: Poster, vessel: Int) -> Text {
  stroke = poster.strokes[vessel]
  article = if stroke.pigment == :orange { "an" } else { "a" }
  share = percent(poster.circuit.vessel_flows()[vessel])
  "{article} {stroke.pigment.name} {stroke.gauge().name} with {share}"
}

fn percent(flow: Int) -> Text {
  one = whole_flow / 100
  if 0 < flow < one { return "under 1%" }
  if whole_flow - one < flow < whole_flow { return "over 99%" }
  "{(flow + one / 2) / one}%"
}

expect [0, 999, 1000, 49_500].map(percent) == ["0%", "under 1%", "1%", "50%"]
expect [99_000, 99_600, whole_flow].map(percent) == ["99%", "over 99%", "100%"]
