// Picking a cell, and saying who and where it is.
import ./cell { Place, Stage }
import ./circuit { Circuit }
import ./circus { Circus }
import ./point { Point }
import ./routes { location, lung_of }

pub table Stop    | stage: Stage | label: Str  | news: Str {
  seat            | :right_heart | "seat"      | "waits ringside"
  right_atrium    | :right_heart | "atrium"    | "files into the right atrium"
  right_ventricle | :right_heart | "ventricle" | "drops through the right ventricle"
  tent            | :lungs       | "tent"      | "collects oxygen in a lung tent"
  left_atrium     | :left_heart  | "atrium"    | "bounds into the left atrium"
  left_ventricle  | :left_heart  | "ventricle" | "is loaded into the left ventricle"
  flight          | :drawing     | "flight"    | "is fired from the cannon"
  vessel          | :drawing     | "vessel"    | "spends its load inking your line"
  vein            | :drawing     | "vein"      | "takes a vein home"
  parachute       | :drawing     | "chute"     | "parachutes back to its seat"
}

pub fn stop_at(place: Place, circuit: Circuit) -> Stop {
  claim result.stage == place.stage()

  match place {
    :seat => :seat
    :inside(:aisle | :right_atrium, _) => :right_atrium
    :inside(:right_ventricle, _) => :right_ventricle
    :inside(:tent, _) => :tent
    :inside(:left_atrium, _) => :left_atrium
    :inside(:left_ventricle | :barrel, _) => :left_ventricle
    :parachute(_, _) => :parachute
    :road(road) => match circuit.channels[road.channel].kind {
      :flight => :flight
      :vessel(_) => :vessel
      :vein => :vein
    }
  }
}

// These are progresses through a room. Each lung's route reaches its tent's wall at its own time,
// and on both a cell is full just outside the door.
const reaching_tent = [0.29, 0.36]
const leaving_tent = 0.6
const leaving_ventricle = 0.33

// What the spotlight says of a cell. Two of the stops reach well past the places that they name.
pub fn news_of(number: Int, place: Place, circuit: Circuit) -> Str {
  match place {
    :inside(:tent, progress) if progress < reaching_tent[lung_of(number)] =>
      "is on its way to a lung tent"
    :inside(:tent, progress) if progress > leaving_tent => "is carrying oxygen to the left heart"
    :inside(:barrel, progress) if progress > leaving_ventricle => Stop.flight.news
    else => stop_at(place, circuit).news
  }
}

// The way round, stop by stop. The only way on from a flight is into a vessel that someone drew.
pub spec fn is_next_stop(before: Stop, after: Stop) -> Bool {
  before == after or match before {
    :seat => after == :right_atrium
    :right_atrium => after == :right_ventricle
    :right_ventricle => after == :tent
    :tent => after == :left_atrium
    :left_atrium => after == :left_ventricle
    :left_ventricle => after == :flight
    :flight => after == :vessel
    :vessel => after == :vein
    :vein => after is :vessel | :right_atrium
    :parachute => after == :seat
  }
}

pub fn cell_near(circus: Circus, target: Point, reach: F64) -> Int? {
  var nearest: Int? = none, least = reach
  for number, cell in circus.troupe.cells {
    distance = location(number, cell.place, circus.poster.circuit).distance(target)
    if distance < least { (nearest, least) = (number, distance) }
  }

  nearest
}

const titles: List<Text> = [
  "The Great", "Madame", "Captain", "Little", "Daring", "Professor", "Flying", "Signor", "Tumbling",
  "Mighty",
]

const names: List<Text> = [
  "Globina", "Ruby", "Corpusclo", "Ferro", "Scarlet", "Hemo", "Rusty", "Carmine", "Rosso", "Poppy",
  "Erythro", "Cherry", "Garnet", "Plasmini", "Pulsatilla", "Systolo", "Vermilio", "Capillaria",
  "Marrow", "Cerise",
]

pub fn stage_name(number: Int) -> Text {
  "{titles[(number + number / names.size) % titles.size]} {names[number % names.size]}"
}

expect Set.of(List.filled_by(200, stage_name)).size == 200
