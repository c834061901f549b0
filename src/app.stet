// The state of the screen.
import ./lane { Lane }

pub data App { lanes: List<Lane>, selected: Size = 0 }

pub fn App.new() -> App { App { lanes: List.filled(8, Lane.new(90)) } }
