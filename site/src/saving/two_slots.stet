// The oldest way of saving, with the latest duet in one slot and the earlier ones in another.
// They're read and never written. A tab that hasn't been reloaded since then may still save here.
import json { Json }
import storage

data ShelfJson { codes: List<Text> = [] }
ShelfJson is Json

live piece_slot = storage.slot<Text>("piece", "")
live shelf_slot = storage.slot("shelf", ShelfJson {})

pub data Codes { latest: Text?, earlier: List<Text> }

pub live codes = Codes { latest: @piece_slot.found, earlier: @shelf_slot.value.codes }
