// Makes a set of ticked choices follow a checkbox.
pub fn tick<T: Key + Copy + Owned>(edit ticked: Set<T>, choice: T, is_ticked: Bool) {
  if is_ticked { ticked.add(choice) } else { ticked.swap_remove(choice) }
}
