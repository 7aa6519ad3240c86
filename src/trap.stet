// Why the processor refused an instruction.
pub type Trap =
  | empty_register
  | no_such_axis
  | too_many_axes
  | negative_count
  | too_many_elements
  | outside_memory
  | out_of_range
  | shape_mismatch
  | repeated_destination
  | division_by_zero
  | repeated_axis
  | nothing_to_reduce
  | too_large_to_read
  | needs_copy
  | too_large_to_allocate

Trap is Shown {
  fn text(self) -> Text {
    match self {
      :empty_register => "the register holds no view"
      :no_such_axis => "the view has no such axis"
      :too_many_axes => "a view can't have more than 8 axes"
      :negative_count => "an axis can't have a negative count"
      :too_many_elements => "a view can't have more than 2^48 elements"
      :outside_memory => "the view reaches outside memory"
      :out_of_range => "the slice, index or window is out of range"
      :shape_mismatch => "the shapes don't match"
      :repeated_destination => "two elements of the destination are in the same cell"
      :division_by_zero => "a divisor is zero"
      :repeated_axis => "an axis is listed twice"
      :nothing_to_reduce => "there's no minimum, maximum or mean of no elements"
      :too_large_to_read => "the view has more elements than the `limit` of `read`"
      :needs_copy => "the elements aren't spaced evenly enough for that shape, so copy them first"
      :too_large_to_allocate => "the array has more elements than the `limit` of `allocate`"
    }
  }
}
