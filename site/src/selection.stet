// What the person is looking at: one alternative of a claim, or a document.
import ./expansion { Chain, chain_to }
import ./patent { Number }
import ./workspace

var picked_chain: Chain = []
var picked_document: Number? = none

// The chain that's expanded, if any. It's mended whenever its claims or their links change.
pub live chain: Chain = match @picked_chain.last() {
  some(number) if workspace.patent.claims.has(number) =>
    chain_to(workspace.patent, number, @picked_chain)
  else => []
}

pub live document: Number? = match @picked_document {
  some(number) if workspace.patent.documents.has(number) => number
  else => none
}

pub fn select_chain(wanted: Chain) { (@picked_chain, @picked_document) = (wanted, none) }

pub fn select_document(number: Number) { (@picked_chain, @picked_document) = ([], number) }

pub fn select_claim(number: Number) { select_chain([number]) }

// Switches to another parent at one fork of the chain, and keeps what it can of the rest.
pub fn select_parent(parent: Number, child: Number) {
  select_chain(@chain.filter(it => it < parent) + [parent] + @chain.filter(it => it >= child))
}

pub fn clear() { select_chain([]) }

// Whether a claim is drawn faintly, because it has no part in what's selected.
pub fn leaves_out(number: Number) -> Bool { not @chain.is_empty() and not @chain.has(number) }

pub fn lights_wire(from: Number, number: Number) -> Bool {
  if @document is some(selected) { from == selected } else { not leaves_out(number) }
}

pub fn has_link(parent: Number, child: Number) -> Bool {
  @chain.find(parent) is some(at) and @chain.get(at + 1) == child
}
