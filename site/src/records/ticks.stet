// Makes a set of ticked choices follow a checkbox.
pub fn tick<T: Key + Copy>(edit ticked: Set<T>, choice: T, is_ticked: Bool) {
  from choice

  if is_ticked { ticked.add(choice) } else { ticked.swap_remove(choice) }
}
