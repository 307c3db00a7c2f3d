// Other modules' tests can't fill in a WhatIf's private field.
pub fn new_what_if(line: Name? = none, plan: Plan? = none) -> WhatIf {
  WhatIf { line: line.map(name => some(name)), plan }
}
