// What the player has chosen, which is kept for their next visit.
import json { Json }
import storage
import ./planner { GroupSize }

// `time` is how long each announcement shows.
pub table Pace | label: Str | time: Duration {
  stroll       | "Stroll"   | 5s
  brisk        | "Brisk"    | 3500ms
  sprint       | "Sprint"   | 2s
}

pub Pace is Json

data Settings { first_size: GroupSize = 3, pace: Pace = :brisk, has_sound: Bool = true }
Settings is Json

live saved = storage.slot("settings", Settings {})

pub live first_size = @saved.value.first_size
pub live pace = @saved.value.pace
pub live has_sound = @saved.value.has_sound

pub fn set_first_size(size: GroupSize) { @saved.change(it => it.first_size = size) }

pub fn set_pace(chosen: Pace) { @saved.change(it => it.pace = chosen) }

pub fn toggle_sound() { @saved.change(it => it.has_sound = not it.has_sound) }
