// Has the prover try the package as a user's program would. Stet looks for a file of this name, and
// proves it along with what it imports. The promises themselves are in listing_promises.stet and
// picker_promises.stet.

import ./picker_promises
import ./spread { Tree }

// A user's release proves the picker again for their own type of leaf, and fails if it can't. This
// type has the parts that have been hardest for those proofs.
pub unique type Awkward { name: Text, score: F64, note: ProofOnly<Int> }

pub fn lists_any_type(take tree: Tree<Awkward>, count: Size) -> List<Awkward> {
  claim result.is_prefix_of((old tree).listing())
  claim result.size == min(count + 1, (old tree).listing().size)

  var picker = tree.picker()
  var items = picker.next_batch(count)
  if take picker.next_explained() is some((item, _)) { items.push(item) }
  items
}
