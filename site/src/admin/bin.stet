// A list's deleted rules, for as long as they can be put back where they were.
import ./book { AnyRule }

// `position` counts the rules above it that haven't been deleted. `copies` is how many rules just
// like it the list would have with all of them back.
data Deleted { id: Int, rule: AnyRule, position: Int, copies: Int }

// The deleted rules are in the order that they had in the list.
pub type Bin { waiting: List<Deleted> = [] }

pub fn Bin.new() -> Bin { Bin {} }

pub fn Bin.take_out(edit self, edit listed: List<AnyRule>, position: Size, id: Int) {
  rule = listed.remove(position)
  copies =
    @waiting.first_where(it => it.rule == rule)?.copies else listed.count(it => it == rule) + 1
  above = @waiting.count(it => it.position <= position)
  for edit below in @waiting[above..] { below.position -= 1 }
  @waiting.insert(above, Deleted { id, rule, position, copies })
}

pub fn Bin.put_back(edit self, edit listed: List<AnyRule>, id: Int) {
  at = @waiting.find_where(it => it.id == id) else panic("a rule is put back only once")
  deleted = @waiting.remove(at)

  // A reset may have brought the rule back already, or left fewer rules above it.
  if listed.count(rule => rule == deleted.rule) >= deleted.copies { return }
  listed.insert(min(deleted.position, listed.size), deleted.rule)
  for edit below in @waiting[at..] { below.position += 1 }
}

pub fn Bin.let_go(edit self, id: Int) { @waiting.retain(it => it.id != id) }
