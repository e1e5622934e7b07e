// The items of a participant's list. A condition or a picture is a position in the design's lists.

// What a trial shows, before it has a place and its timing.
pub data Stimulus { condition: Size, picture: Size }

// The caller holds the rest if there is one, waits for the pause, and then shows the picture.
pub data Trial {
  condition: Size,
  picture: Size,
  rest_ms: Int?,
  pause_ms: Int,
  // In a repeat, the position in the list where this picture was first shown.
  first_showing: Size? = none,
}
