// The small pieces that stand for an exhibit, on the floor and in lists.
import ./marks { Mark }

pub view Token(mark: Mark, is_mine: Bool = false) {
  <span
    class="token"
    class.mine={is_mine}
    class.numbered={mark.number is not none}
    aria-hidden="true"
  >
    <span>{mark.letters}</span>
    if mark.number is some(number) { <small>"{number}"</small> }
  </span>
}

// `excess` is how far an exhibit is over its tolerance.
pub view StatusBadge(excess: Int) {
  if excess > 0 {
    <span class="badge danger">"{excess} over"</span>
  } else if excess == 0 {
    <span class="badge warning">"At its limit"</span>
  } else {
    <span class="badge success">"{-excess} to spare"</span>
  }
}
