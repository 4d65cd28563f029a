// Which part of the hour is on the screen.
import ../rules/viewport { Viewport }

pub var viewport = Viewport(0.0, 40_000.0)
