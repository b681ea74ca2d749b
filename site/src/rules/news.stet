// What the spotlight says of its cell. The words go by where the cell is drawn, which is finer than
// the roll call's stops.
import ./cell { Place, oxygen_in_lungs }
import ./circuit { Circuit }
import ./routes { lung_of }

// These are progresses along the routes in routes.stet. Each lung's reaches its tent's wall at its
// own time, and the barrel's begins inside the left ventricle.
const reaching_tent = [0.29, 0.36]
const leaving_ventricle = 0.33

const fired = "is fired from the cannon"

pub fn news_of(number: Int, place: Place, circuit: Circuit) -> Str {
  match place {
    :seat => "waits ringside"
    :inside(:aisle | :right_atrium, _) => "files into the right atrium"
    :inside(:right_ventricle, _) => "drops through the right ventricle"
    :inside(:lungs, progress) => news_in_lungs(number, progress)
    :inside(:left_atrium, _) => "bounds into the left atrium"
    :inside(:barrel, progress) if progress > leaving_ventricle => fired
    :inside(:left_ventricle | :barrel, _) => "is loaded into the left ventricle"
    :road(road) => match circuit.channels[road.channel].kind {
      :flight => fired
      :vessel(_) => "spends its load inking your line"
      :vein => "takes a vein home"
    }
    :parachute(_, _) => "parachutes back to its seat"
  }
}

fn news_in_lungs(number: Int, progress: F64) -> Str {
  if progress < reaching_tent[lung_of(number)] {
    "is on its way to a lung tent"
  } else if oxygen_in_lungs(progress) < 1.0 {
    "collects oxygen in a lung tent"
  } else {
    "is carrying oxygen to the left heart"
  }
}
