// Who is in the tour group, and where they're going.
import json { Json }
import random
import ./planner { largest_group }

pub table Person | called: Str | color: Literal | skin: Literal | hair: Literal {
  ada            | "Ada"       | "#ff6b5e"      | "#f3cfb3"     | "#dfe3ea"
  bo             | "Bo"        | "#ffa23e"      | "#e8b98f"     | "#3a2a22"
  chidi          | "Chidi"     | "#f2dc4b"      | "#8a5636"     | "#1f1a1c"
  dev            | "Dev"       | "#6fd373"      | "#b97f52"     | "#2a2021"
  eli            | "Eli"       | "#3fd6cf"      | "#f6d5bf"     | "#c8632c"
  fen            | "Fen"       | "#62a8ff"      | "#efc9a0"     | "#1d1d2b"
  gus            | "Gus"       | "#b596ff"      | "#e9b49a"     | "#7a7480"
  hana           | "Hana"      | "#ff8fcb"      | "#a86a45"     | "#40261c"
}

pub Person is Json

pub data Traveler { person: Person, city: Text }
pub Traveler is Json

// Each day has its own cities, so that yesterday's gates don't count as today's inventions. No two
// on one day begin with the same letter.
const cities: List<List<Text>> = [
  ["Oslo", "Lima", "Cairo", "Tokyo", "Rome", "Perth", "Delhi", "Miami"],
  ["Paris", "Seoul", "Quito", "Accra", "Hanoi", "Dublin", "Kyiv", "Boston"],
  ["Lisbon", "Manila", "Berlin", "Tunis", "Denver", "Athens", "Sydney", "Geneva"],
  ["Vienna", "Havana", "Lagos", "Mumbai", "Prague", "Zurich", "Bogota", "Osaka"],
  ["Madrid", "Dakar", "Taipei", "Warsaw", "Naples", "Austin", "Riga", "Cusco"],
]

pub const longest_city = 6

// The scripts use a seed's first few streams.
const first_stream = 100

// Returns a day's travelers, in the order of their flights.
pub fn group_for(seed: Int, weekday: Size, size: Size) -> List<Traveler> {
  var rng = random.stream(seed, first_stream + weekday)
  people = rng.sample(Person.all, largest_group)
  places = rng.sample(cities[weekday], largest_group)
  List.filled_by(size, flight => Traveler { person: people[flight], city: places[flight] })
}
