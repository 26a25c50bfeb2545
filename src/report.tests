import ./orders
import ./samples { handover, mistakes, race }
import ./warnings

// Changes one byte of a valid script, or cuts the script off there.
test "a damaged script is refused or rehearsed, and never panics" (position: u16, new_byte: u8?) {
  var input = copy each(handover, mistakes, race).bytes
  index = Int(position) % input.size
  if new_byte is some(byte) { input[index] = byte } else { input.truncate(index) }
  plan = script.parse(input) catch _ { return }
  run = orders.rehearse(plan)
  search = races.search(plan, run, 3)
  expect (describe(plan, run, search) + warnings.describe(plan, run.site, search)).ends_with("\n")
}
