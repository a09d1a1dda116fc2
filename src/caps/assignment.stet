// The new caps that a round decides on.
import ../money { Amount }

// A new cap for each line, or `only` for some. A line that's stuck or left standing has 0 in
// `caps`, which isn't sent.
pub data Assignment { caps: List<Amount>, only: List<Size>? = none }

// The round doesn't leave this line's cap standing.
pub spec fn gets_new_cap(new: Assignment, at: Int) -> Bool {
  not (new.only is some(only) and not only.has(at))
}

pub fn Assignment.includes(self, at: Size) -> Bool {
  claim result == gets_new_cap(self, at)

  if @only is some(only) { only.has(at) } else { true }
}

pub fn Assignment.include(edit self, at: Size, cap: Amount) {
  @caps[at] = cap
  if edit @only is some(only) { only.push_unique(at) }
}
