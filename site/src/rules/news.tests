import ./circus { Circus }
import ./commute { Room }
import ./paper { ring_center }
import ./point { Point }
import ./routes { location }
import ./samples { line }
import ./troupe { troupe_size }

// These measure what paint/ring.stet draws, from the ring's center. `slack` reaches past a tent's
// walls and its door, which is at the bottom.
fn is_at_tent(spot: Point, slack: F64) -> Bool {
  (spot.x.abs() - 74.0).abs() <= 40.0 + slack and -66.0 <= spot.y <= -28.0 + slack
}

fn is_by_chamber(spot: Point, x: F64, y: F64) -> Bool { spot.distance(Point(x, y)) < 65.0 }

fn is_true_at(news: Str, spot: Point) -> Bool {
  match news {
    "files into the right atrium" => spot.length() > 137.0 or (spot.x < 1.0 and spot.y > 15.0)
    "drops through the right ventricle" => is_by_chamber(spot, -25, 79)
    "collects oxygen in a lung tent" => is_at_tent(spot, 16)
    "is on its way to a lung tent" | "is carrying oxygen to the left heart" =>
      not is_at_tent(spot, -3)
    "bounds into the left atrium" => is_by_chamber(spot, 47, 32)
    "is loaded into the left ventricle" => is_by_chamber(spot, 25, 79)
    "is fired from the cannon" => spot.x.abs() < 16.0 and spot.y < 58.0
    else => false
  }
}

test "wherever any cell is drawn in the ring, the spotlight's words are true of that spot" {
  room = each(Room.all)
  circuit = Circuit([])
  for number in 0..troupe_size {
    for percent in 0..=100 {
      place = Place.inside(room, F64(percent) / 100.0)
      spot = location(number, place, circuit) - ring_center
      expect is_true_at(news_of(number, place, circuit), spot)
    }
  }
}

test "a cell turns from wine to scarlet only while it's said to collect oxygen" {
  var circus = Circus([line(100, 200, 400, 200)]), heard = Set<Text>()
  for _ in 0..800 {
    circus.advance(5)
    for number, cell in circus.troupe.cells[..8] {
      if cell.place.stage() != :lungs { continue }
      news = news_of(number, cell.place, circus.poster.circuit)
      oxygen = cell.oxygen(circus.poster.circuit)
      heard.add(news)
      match news {
        "is on its way to a lung tent" => expect oxygen == 0.0
        "is carrying oxygen to the left heart" => expect oxygen == 1.0
        else => expect news == "collects oxygen in a lung tent"
      }
    }
  }

  expect heard.size == 3
}
