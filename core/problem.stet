// Everything that the package can fail with.
pub type Problem =
  | bad_input(BadInput)
  | bad_group(BadGroup)
  | bad_places(Int)           // A quantity can't be rounded to this many decimal places.
  | conflicting_inputs(Text)  // One formula has two different inputs with this name.
  | conflicting_groups(Text)  // One formula has two different groups with this name.
  | bad_question(Text)        // This says what the question's arguments have to be.
  | undefined_in_world(Int)   // Worlds are numbered from 0.
  | all_excluded(Int)         // A sample drew this many worlds, and each violated a condition.
  | too_rare(TooRare)         // A sample gave up before it had kept enough worlds.

pub data BadInput { name: Text, reason: Text }
pub data BadGroup { name: Text, reason: Text }
pub data TooRare { kept: Int, drawn: Int, patience: Int }

pub Problem is Shown {
  fn text(self) -> Text {
    match self {
      :bad_input(input) => "can't make the input \"{input.name}\": {input.reason}"
      :bad_group(group) => "can't make the group \"{group.name}\": {group.reason}"
      :bad_places(places) => "can't round to {places} decimal places: it must be from 0 to 15"
      :conflicting_inputs(name) => "two different inputs are both named \"{name}\""
      :conflicting_groups(name) => "two different groups are both named \"{name}\""
      :bad_question(reason) => reason
      :undefined_in_world(world) => "the formula has no value in world {world}, as after 0 / 0"
      :all_excluded(count) => "every world violated a condition, out of {count} drawn"
      :too_rare(rare) => "gave up with {rare.kept} of {rare.drawn} worlds kept: the conditions are "
        + "impossible, or too rare for a patience of {rare.patience} excluded worlds in a row"
    }
  }
}
