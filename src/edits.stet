// Lets a claim speak of an Edit, whose fields are private.
import calls { Edit }

// What the person wants in place of `stored`, or none if that isn't what they saw.
pub fn asked_for<T: Owned + Copy + Equal>(change: Edit<T>, stored: T) -> T? {
  change.over(stored) catch _ { return none }
}
