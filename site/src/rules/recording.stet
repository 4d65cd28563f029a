import ./track { Route }
import ./train { Train }

// All that the analysis is given: where the camera saw the rat, and when each cell fired.
pub data Recording { route: Route, cells: List<Train> }
