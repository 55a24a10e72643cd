// The ways that an edit can be refused, and what a user is told about each.

import ./outline { Contact, max_coordinate }

// Why an edit was refused, or saved edges were.
pub type Refusal =
  | touches_itself(Contact)
  | is_pinned
  | is_corner
  | out_of_range
  | no_such_edge
  | no_such_point
  | too_many_points(Int)
  | does_not_fit
  | bad_zigzag_count

Refusal is Shown {
  fn text(self) -> Text {
    match self {
      :touches_itself(_) => "the outline would touch or cross itself"
      :is_pinned => "the pattern turns about that corner, so it can't move"
      :is_corner => "a corner can't be marked or removed, and has to stay at the end of its edge"
      :out_of_range => "a coordinate would be beyond {max_coordinate.with_commas()} either way"
      :too_many_points(limit) =>
        "the outline would have more points than the limit of {limit.with_commas()}"
      :does_not_fit =>
        "the marks or the edges don't fit: each bend needs one mark, and saved edges have to "
          + "join up at corners marked sharp, and match their partners' points and marks"
      :no_such_edge => "the tile has no such edge"
      :no_such_point => "the edge has no such point"
      :bad_zigzag_count => "a zigzag needs 1 or more repeats, and 0 or more rounds"
    }
  }
}
