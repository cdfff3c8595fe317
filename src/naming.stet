// Gives the rooms their names.
import random { Rng }
import ./plan { Plan }

// From the smallest kind of room to the largest.
const room_names: List<Text> = [
  "Pantry", "Larder", "Porch", "Laundry", "Snug", "Den", "Office", "Nursery", "Study",
  "Bedroom", "Kitchen", "Parlour", "Studio", "Lounge", "Library", "Hall", "Gallery", "Ballroom",
]

// Names go by the drawn size, so that they suit the picture and tell nothing more than it does.
pub fn name_rooms(drawn: Plan, edit rng: Rng) -> List<Text> {
  chosen = rng.sample(List.filled_by(room_names.size, at => at), drawn.rooms.size).sorted()
  by_size =
    List.filled_by(drawn.rooms.size, at => at).sorted_by(at => drawn.place(drawn.rooms[at]).area())
  var names = List.filled_by(drawn.rooms.size, _ => Text())
  for rank, room in by_size { names[room] = room_names[chosen[rank]] }
  names
}
