// The settings that were last saved in this browser. All of its tabs share them.
import storage
import ./rules/settings { Settings }
import ./rules/settings_link

// They're written as they are in a link.
live slot = storage.slot<Text>("settings", "")

pub live current = settings_link.read(@slot.value).settings

pub fn save(chosen: Settings) { @slot.set(settings_link.write(chosen)) }
