// The page's state. It's all on the CPU, so nothing is lost if the browser takes the GPU away.
import ../garden/world { World }

// A hidden tab gets no frames, and the garden waits for it.
const longest_frame_seconds = 0.25

pub var world = World.under_way()

pub fn advance(seconds: F64) { @world.run(F32(seconds.clamp(0.0, longest_frame_seconds))) }
