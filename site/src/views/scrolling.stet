// Brings the calf back into view, since the button that was pressed may be far from the picture.
import browser
import ../session/play

// This is for a race or a twin. Only the caption says who won, or who has just been born.
pub fn show_picture_and_caption() {
  document.element("figure#stage").scroll_into_view(block: :nearest)
}

// A replay is there to be seen, so this scrolls to just the picture. On a screen that's too short
// for both, bringing the caption too could cut off the picture's top.
pub fn show_replay(index: Size) {
  play.replay(index)
  document.element("canvas#paddock").scroll_into_view(block: :nearest)
}
