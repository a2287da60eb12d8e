// The state of the interface, and what the farmer can do to it. It knows nothing about keys.
import ./viewport { Viewport }

pub type App { pub viewport: Viewport = Viewport.new() }

pub fn App.new() -> App { App {} }
