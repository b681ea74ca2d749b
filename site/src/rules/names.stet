// Each cell's name, which no other has.

const titles: List<Text> = [
  "The Great", "Madame", "Captain", "Little", "Daring", "Professor", "Flying", "Signor", "Tumbling",
  "Mighty",
]

const names: List<Text> = [
  "Globina", "Ruby", "Corpusclo", "Ferro", "Scarlet", "Hemo", "Rusty", "Carmine", "Rosso", "Poppy",
  "Erythro", "Cherry", "Garnet", "Plasmini", "Pulsatilla", "Systolo", "Vermilio", "Capillaria",
  "Marrow", "Cerise",
]

pub fn name_of(number: Int) -> Text {
  "{titles[(number + number / names.size) % titles.size]} {names[number % names.size]}"
}

expect Set.of(List.filled_by(200, name_of)).size == 200
