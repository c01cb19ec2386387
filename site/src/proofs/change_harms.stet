part of change_harms

// The links that ran through the deleted claim now go around it.
spec fn bridges(was: Patent, now: Patent, gone: Number) -> Bool {
  (every number: Number {
    now.claims.has(number) == (was.claims.has(number) and number != gone)
  })
    and (every child, claim in now.claims {
      every parent: Number {
        claim.parents.has(parent)
          == (parent != gone
            and (has_link(was, parent, child)
              or (has_link(was, parent, gone) and has_link(was, gone, child))))
      }
    })
}

proof fn chain_is_bridged(was: Patent, now: Patent, gone: Number, chain: [Number]) {
  require bridges(was, now, gone) and is_chain(was, chain) and chain[0] != gone

  spec rest = chain.filter(it => it != gone)
  claim is_chain(now, rest)
  claim if chain.last() == gone {
    has_link(was, rest[rest.size - 1], gone)
  } else {
    rest.last() == chain.last()
  }

  (above, number) = (chain[..chain.size - 1], chain[chain.size - 1])
  prove chain == above + [number]
  if chain.size > 1 {
    chain_shrinks(was, above, number)
    chain_is_bridged(was, now, gone, above)
    filter_join(above, [number], it => it != gone)
    if number != gone { chain_grows(now, above.filter(it => it != gone), number) }
  }
}

proof fn chain_was_there(was: Patent, now: Patent, gone: Number, chain: [Number]) {
  require was.claims.has(gone) and not was.claims[gone].parents.is_empty()
  require bridges(was, now, gone) and is_chain(now, chain)

  spec whole = put_back(was, gone, chain)
  claim is_chain(was, whole) and whole.last() == chain.last()
  claim whole.filter(it => it != gone) == chain

  (above, number) = (chain[..chain.size - 1], chain[chain.size - 1])
  prove chain == above + [number]
  if chain.size > 1 {
    chain_shrinks(now, above, number)
    chain_was_there(was, now, gone, above)
    start = put_back(was, gone, above)
    if has_link(was, above[above.size - 1], number) {
      chain_grows(was, start, number)
    } else {
      chain_grows(was, start, gone)
      chain_grows(was, start + [gone], number)
      prove whole == start + [gone] + [number]
    }
  }
}

proof fn chain_is_renamed(
  was: Patent,
  now: Patent,
  former: Number,
  number: Number,
  chain: [Number],
) {
  require every it: Number {
    was.claims.has(it) == now.claims.has(swapped(it, former, number))
  }

  require every parent: Number {
    every child: Number {
      has_link(was, parent, child)
        == has_link(now, swapped(parent, former, number), swapped(child, former, number))
    }
  }

  spec renamed = chain.map(it => swapped(it, former, number))
  claim is_chain(was, chain) == is_chain(now, renamed)

  prove every at, it in chain { renamed[at] == swapped(it, former, number) }
}

proof fn chain_grows(patent: Patent, above: [Number], number: Number) {
  require is_chain(patent, above) and has_link(patent, above[above.size - 1], number)
  claim is_chain(patent, above + [number])
}

proof fn chain_shrinks(patent: Patent, above: [Number], number: Number) {
  require above.size > 0 and is_chain(patent, above + [number])
  claim is_chain(patent, above) and has_link(patent, above[above.size - 1], number)
}
