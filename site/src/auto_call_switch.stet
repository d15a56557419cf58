// The Auto-call switch, which every tab shares. auto_call.stet has the rule that it turns on.
import storage

live setting = storage.slot("turntable.auto_call", false)
pub live is_on = @setting.value

pub fn toggle() { @setting.set(not @is_on) }

// A tab can miss the news that another has turned the switch.
pub fn read_again() { @setting.read_again() }
